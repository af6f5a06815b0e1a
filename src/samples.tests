// Poems, words, lines and limericks for tests.
import ./collection { Limerick }
import ./line { Line }
import ./poems { Poem }
import ./words { Word }

pub fn poem_for(opening: Str) -> Poem {
  poems.all.first_where(poem => poem.lines[0].starts_with(opening))
    else panic("no poem begins with {opening}")
}

pub fn word_spelled(spelling: Str, among: [Word]) -> Word {
  among.first_where(word => word.spelling() == spelling) else panic("there's no {spelling}")
}

// One of the words that fall in this line's poem.
pub fn word_for(line: Line, spelling: Str) -> Word { word_spelled(spelling, line.puzzle.words) }

pub fn empty_line(poem: Poem) -> Line {
  Line.start(poem.puzzle()) else panic("it can't be finished")
}

// Catches these words in the poem that begins with `opening`.
pub fn line_for(opening: Str, spellings: Str = "") -> Line {
  var line = empty_line(poem_for(opening))
  for spelling in spellings.words() { expect line.add(word_for(line, spelling)) is none }
  line
}

// The poem that begins with `opening`, and any last line, as a player might have reworded it.
pub fn limerick_for(opening: Str, ending: Str, points: Size = 7) -> Limerick {
  [first, second, third, fourth] = poem_for(opening).lines
  Limerick { lines: [first, second, third, fourth, ending], points }
}
