// Plays a paused game by reading its screen of 80 by 24, for tests of the whole program.
import /src/line { Line }
import /src/poems
import /src/words { Word }

const first_line_row = 2
const last_line_row = 6
const landing_row = 19
const basket_row = 20

// Returns keys that resume the game, catch or dodge the lowest word, and pause again. If that catch
// finishes the line, the last key turns to the next poem.
pub fn next_keys(screen: Str) -> Text {
  rows = screen.lines()
  line = read_line(rows)
  (word_left, shown) = read_sky_row(rows[landing_row])
  if shown.is_empty() { return " s " }

  // A step to the left or right is four columns, and the basket is five wide.
  (basket_left, _) = read_sky_row(rows[basket_row])
  target = if line.welcomes(find(line, shown)) {
    word_left / 4
  } else if word_left < 30 {
    15
  } else {
    0
  }

  steps = min(target, 15) - basket_left / 4
  " {(if steps < 0 { "a" } else { "d" }).repeat(steps.abs())}s "
}

fn read_line(rows: [Str]) -> Line {
  poem = poems.all.first_where(each => each.lines[0] == rows[first_line_row].trim())
    else panic("no poem is showing")
  var line = Line.start(poem.puzzle()) else panic("it can't be finished")
  for shown in rows[last_line_row].words() {
    if shown == "da" or shown == "DUM" { break }
    if line.add(find(line, if shown == "an" { "a" } else { shown })) is not none {
      panic("{shown} doesn't fit")
    }
  }

  line
}

// Returns what's between the walls, and its column.
fn read_sky_row(row: Str) -> (Int, Str) {
  inside = row.split_text("│").get(1) else panic("the sky has no walls")
  (inside.size - inside.trim_start().size, inside.trim())
}

fn find(line: Line, shown: Str) -> Word {
  claim line.puzzle.words.has(result)

  line.puzzle.words.first_where(word => word.shown == shown) else panic("{shown} isn't a word")
}
