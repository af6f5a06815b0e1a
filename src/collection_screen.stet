// Draws the collection, as a list that scrolls.
import extra/term_ui as ui
import ./app { App }
import ./collection { Limerick }
import ./poems
import ./rating
import ./wording { bad, bold, faint, say, star_row }

pub fn draw(app: App) {
  count = app.collection.limericks.size
  mastered = "{app.bests.mastered()} of {poems.all.size} poems"
  ui.panel(
    "Your collection: {count.with_noun("limerick", "limericks")}, with three stars for {mastered}",
    height: :fill,
    padding: (2, 1),
    () => {
      if count == 0 {
        ui.text("Finish a limerick, and it will be kept here.")
      } else {
        ui.scroll_list("limericks", count, at => {
          number = count - at  // The newest comes first.
          draw_limerick(number, app.collection.limericks[number - 1])
        })
      }
    },
  )

  if app.save_problem is some(reason) { ui.label("Not saved yet: {reason}", style: bad) }
}

fn draw_limerick(number: Int, limerick: Limerick) {
  ui.column(() => {
    ui.styled_text(
      runs: [
        say("No. {number}, {limerick.points} points  ", faint),
        say(star_row(rating.stars_of(limerick))),
      ],
      wraps: false,
    )
    [first, second, third, fourth, last] = limerick.lines
    ui.text("{first}\n{second}\n  {third}\n  {fourth}")
    ui.label(last, style: bold)
    ui.label("")
  })
}
