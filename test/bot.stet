// Plays a paused game by reading its screen of 80 by 24, for tests of the whole program.
import /src/poems
import /src/words { Word, stresses_of }
import ./layout { basket_row, first_line_row, landing_row, last_line_row }
import ./referee { Referee }

// Returns keys that resume the game, catch or dodge the lowest word, and pause again. If that catch
// finishes the line, the last key turns to the next poem.
pub fn next_keys(screen: Str) -> Text {
  rows = screen.lines()
  (referee, line) = read_line(rows)
  (word_left, shown) = read_sky_row(rows[landing_row])
  if shown.is_empty() { return " s " }

  // A step to the left or right is four columns, and the basket is five wide.
  (basket_left, _) = read_sky_row(rows[basket_row])
  target = if referee.helps(line, find(referee, shown)) {
    word_left / 4
  } else if word_left < 30 {
    15
  } else {
    0
  }

  steps = min(target, 15) - basket_left / 4
  " {(if steps < 0 { "a" } else { "d" }).repeat(steps.abs())}s "
}

// Whether these are one of the poems, and a last line that finishes it, as printed in a book.
pub fn is_limerick(lines: [Text]) -> Bool {
  poem = poems.all.first_where(each => each.lines[..] == lines[..4]) else return false
  referee = Referee {
    pattern: stresses_of(poem.meter.beats),
    rhyme: poem.rhyme,
    vocabulary: poem.words(),
  }

  last = lines[4].strip_suffix("!") else return false
  var line = List<Word>()
  for written in last.lower_ascii().words() {
    spelling = if written == "an" { "a" } else { written }
    line.push(referee.vocabulary.first_where(word => word.spelling() == spelling) else return false)
  }

  referee.accepts(line)
}

// Returns a referee for the poem that's showing, and the words of the line so far. The pattern is
// the one on the screen: the words' stresses, and then the empty beats.
fn read_line(rows: [Str]) -> (Referee, List<Word>) {
  poem = poems.all.first_where(each => each.lines[0] == rows[first_line_row].trim())
    else panic("no poem is showing")
  var referee = Referee { pattern: [], rhyme: poem.rhyme, vocabulary: poem.words() }
  var line = List<Word>()
  for shown in rows[last_line_row].words() {
    if shown == "da" or shown == "DUM" {
      referee.pattern.push(if shown == "da" { :weak } else { :strong })
    } else {
      word = find(referee, if shown == "an" { "a" } else { shown })
      referee.pattern.extend(word.stresses)
      line.push(word)
    }
  }

  (referee, line)
}

// Returns what's between the walls, and its column.
fn read_sky_row(row: Str) -> (Int, Str) {
  inside = row.split_text("│").get(1) else panic("the sky has no walls")
  (inside.size - inside.trim_start().size, inside.trim())
}

fn find(referee: Referee, shown: Str) -> Word {
  referee.vocabulary.first_where(word => word.shown == shown) else panic("{shown} isn't a word")
}
