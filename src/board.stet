// Draws the title, the play for a poem, and its win or loss. Each is laid out for the smallest
// terminal that's supported.
import unicode
import extra/tui { Frame, Run, Style }
import ./app { App }
import ./bests { Best }
import ./game { Game }
import ./line { Line }
import ./poems { Poem }
import ./round { Round, max_hearts }
import ./sky
import ./stars { star_bonus }
import ./wording { bad, bold, faint, good, plain, rhyming, say, style_of }

pub const columns = 80
pub const rows = 23

const poem_top = 2
const poem_left = sky_left + 2
const sky_left = (columns - sky.columns) / 2
const sky_top = 8
const awards_left = 16
const basket_row = sky_top + sky.rows
const ground_row = basket_row + 1
const hint_row = ground_row + 1

pub fn draw(app: App) -> Frame {
  var frame = Frame.new((columns, rows))
  match app.mode {
    :title => draw_title(edit frame)
    :ready => {
      draw_play(edit frame, app.game, say("Read the poem, and then press Space.", bold))
      if app.bests.ending_for(app.game.poem) is some(best) { draw_best(edit frame, best) }
    }
    :paused => draw_play(edit frame, app.game, say("Paused. Press Space to go on.", bold))
    :running => draw_play(edit frame, app.game, latest_news(app.game.round))
    :round_over if app.game.round.outcome() is :won =>
      draw_win(edit frame, app.game, app.save_problem)
    :round_over => draw_loss(edit frame, app.game)
  }

  frame
}

fn center(edit frame: Frame, row: Int, runs: [Run]) {
  frame.put_row((columns - tui.row_width(runs)) / 2, row, runs)
}

fn draw_title(edit frame: Frame) {
  frame.put(22, 0, "CATCH", style_of(:verb))
  frame.put(32, 1, "the", style_of(:article))
  frame.put(40, 2, "LAST", style_of(:adjective))
  frame.put(50, 3, "LINE", style_of(:noun))
  frame.put(49, 4, `\____/`, bold)

  center(edit frame, 6, [
    say("Four lines of a limerick are written. Catch words to make the fifth."),
  ])
  frame.put(20, 7, "da   DUM da    da DUM  da    da  DUM", faint)
  frame.put_row(20, 8, [
    say("and  ", style_of(:conjunction)),
    say("GALloped    ", style_of(:verb)),
    say("aWAY  ", style_of(:adverb)),
    say("with  ", style_of(:preposition)),
    say("a   ", style_of(:article)),
    say("SPOON", style_of(:noun)),
  ])

  for at, text in [
    "Capitals are strong beats, and small letters are weak ones. Each word has",
    "to fit the grammar and the beat, and leave room for the rhyme. Missing the",
    "beat or the rhyme costs a heart. Each poem gives you two poetic licenses.",
    "Any other bad catch costs one of those, or a heart once they're gone.",
    "Long words score more, but they're harder to get around.",
    `A finished line earns a star ★, another if "he" or "she" is its first or`,
  ] {
    frame.put(3, 10 + at, text, plain)
  }

  frame.put_row(3, 16, [
    say("second word, and another for a "),
    say("story word", Style { reverse: true }),
    say(". Each extra star scores {star_bonus}."),
  ])

  frame.put_row(3, 18, [say("← →        ", bold), say("run (or a and d)")])
  frame.put_row(40, 18, [say("↓  ", bold), say("hurry the words down (or s)")])
  frame.put_row(3, 19, [
    say("Backspace  ", bold),
    say("toss out your last word, which won't fall again in this poem"),
  ])
  frame.put(14, 20, "unless no other word would keep your stars within reach", plain)
  center(edit frame, 22, [say("Press Space to begin.", good)])
}

fn latest_news(round: Round) -> Run? { round.event.map(event => wording.report(event, round.line)) }

fn draw_play(edit frame: Frame, game: Game, news: Run?) {
  draw_setting(edit frame, game, news)
  draw_unfinished_line(edit frame, game.round.line)
  for row, drop in game.round.sky.drops {
    if drop is some(falling) {
      frame.put(
        sky_left + falling.left,
        sky_top + row,
        falling.word.shown,
        wording.marked(falling.word),
      )
    }
  }

  draw_basket(edit frame, game.round)
  center(edit frame, hint_row, wording.hint(game.round.line))
}

// All that play, a win and a loss have in common.
fn draw_setting(edit frame: Frame, game: Game, news: Run?) {
  draw_status(edit frame, game)
  draw_poem(edit frame, game.poem)
  draw_box(edit frame)
  if news is some(run) { draw_news(edit frame, run) }
}

// The top row: which limerick this is, the hearts, the licenses and the score.
fn draw_status(edit frame: Frame, game: Game) {
  (hearts, licenses) = (game.round.hearts, game.round.licenses)
  frame.put(sky_left, 0, "Limerick {game.level + 1}", bold)
  center(edit frame, 0, [
    say(" ♥".repeat(hearts), bad),
    say(" ·".repeat(max_hearts - hearts), faint),
    say("   Licenses {licenses}", if licenses > 0 { bold } else { faint }),
  ])
  score = "Score {game.score().with_commas()}"
  frame.put(sky_left + sky.columns - score.size, 0, score, bold)
}

// The first four lines, with their rhymes underlined.
fn draw_poem(edit frame: Frame, poem: Poem) {
  for at, text in poem.lines {
    frame.put(poem_left + if at < 2 { 0 } else { 2 }, poem_top + at, text, plain)
  }

  for at, word in poem.rhyme_words() {
    frame.put(poem_left + word.column, poem_top + at, word.text, rhyming)
  }
}

// The sky's roof, walls and floor.
fn draw_box(edit frame: Frame) {
  edge = "─".repeat(sky.columns)
  frame.put(sky_left - 1, sky_top - 1, "╭{edge}╮", faint)
  for row in sky_top..ground_row {
    frame.put(sky_left - 1, row, "│", faint)
    frame.put(sky_left + sky.columns, row, "│", faint)
  }

  frame.put(sky_left - 1, ground_row, "╰{edge}╯", faint)
}

// It goes on the floor of the box.
fn draw_news(edit frame: Frame, news: Run) {
  frame.put((columns - news.text.size) / 2 - 1, ground_row, " {news.text} ", news.style)
}

// The stars that are within reach go just below it, on the roof of the sky.
fn draw_unfinished_line(edit frame: Frame, line: Line) {
  frame.put_row(poem_left, poem_top + 4, wording.last_line(line))
  label = " {wording.star_row(line.stars_in_reach())} within reach "
  frame.put((columns - label.char_count()) / 2, sky_top - 1, label, bold)
}

// It goes low in the sky, where no word has fallen before a poem starts.
fn draw_best(edit frame: Frame, best: Best) {
  center(edit frame, sky_top + 8, [
    say("Your best ending: ", faint),
    say("{wording.star_row(best.stars)} {best.points} points"),
  ])

  // One that's been reworded by hand could be any text, so it gets a frame of its own.
  var strip = Frame.new((sky.columns, 1))
  shown = unicode.truncate(best.line, sky.columns)
  strip.put((sky.columns - unicode.display_width(shown)) / 2, 0, shown, bold)
  frame.put_frame(sky_left, sky_top + 9, strip)
}

fn draw_basket(edit frame: Frame, round: Round) {
  inside = "_".repeat(sky.basket_width - 2)
  frame.put(sky_left + round.basket.left(), basket_row, "\\{inside}/", bold)
}

fn draw_win(edit frame: Frame, game: Game, save_problem: Text?) {
  line = game.round.line
  news = if save_problem is some(reason) {
    say("Not saved yet: {reason}", bad)
  } else {
    say("It's in your collection.")
  }

  draw_setting(edit frame, game, news)
  frame.put(poem_left, poem_top + 4, line.written(), good)
  center(edit frame, sky_top + 1, [say("It scans! It rhymes!", good)])
  center(edit frame, sky_top + 3, wording.last_line(line))
  center(edit frame, sky_top + 4, [say("{line.points()} points, and a bonus of {line.bonus()}")])
  for at, award in wording.awards(line.tally()) {
    frame.put_row(awards_left, sky_top + 6 + at, [award])
  }

  center(edit frame, sky_top + 10, [say("Press Space for the next poem.", bold)])
}

fn draw_loss(edit frame: Frame, game: Game) {
  draw_setting(edit frame, game, latest_news(game.round))
  draw_unfinished_line(edit frame, game.round.line)
  finished = game.level.with_noun("limerick", "limericks")
  center(edit frame, sky_top + 2, [say("The muse has left.", bad)])
  center(edit frame, sky_top + 3, [
    say("You finished {finished}, for {game.score().with_commas()} points."),
  ])
  center(edit frame, sky_top + 6, [say("It might have ended:", faint)])
  center(edit frame, sky_top + 7, [say(game.possible_ending().written())])
  center(edit frame, sky_top + 10, [say("Press Space for a new game.", bold)])
}
