// The stars of a collected limerick. They go by its text, which may be older than the stars or may
// have been reworded by hand.
import unicode
import ./collection { Limerick }
import ./poems { Poem }
import ./stars { Merit, Stars, Tally, names_hero }

// The words of a line, with no capitals or punctuation. An apostrophe doesn't split a word.
fn plain_words(line: Str) -> List<Text> {
  var found = List<Text>(), word = ""
  for character in line.chars {
    if character is '\'' | '’' { continue }
    if not (character.is_space() or unicode.is_punctuation_or_symbol(character)) {
      word.push_char(unicode.lower_char(character))
    } else if not word.is_empty() {
      found.push(replace(edit word, ""))
    }
  }

  if not word.is_empty() { found.push(word) }
  found
}

// Each poem's place in poems.all, by the plain words of its first line.
const openings: Map<List<Text>, Size> =
  Map.of_pairs(List.filled_by(poems.all.size, at => (plain_words(poems.all[at].lines[0]), at)))

// The poem that its first four lines are.
pub fn poem_of(limerick: Limerick) -> read Poem? {
  // This only saves time.
  if poems.all.first_where(poem => poem.lines[..] == limerick.lines[..4]) is some(poem) {
    return poem
  }

  poem = poems.all[try openings.get(plain_words(limerick.lines[0]))]
  for at in 1..4 {
    if plain_words(limerick.lines[at]) != plain_words(poem.lines[at]) { return none }
  }

  poem
}

pub fn stars_of_ending(poem: Poem, last_line: Str) -> Stars {
  var tally = Tally {}
  for word in plain_words(last_line) {
    tally = tally.after(Merit { is_hero: names_hero(word), is_story: poem.story.words().has(word) })
  }

  tally.stars()
}

pub fn stars_of(limerick: Limerick) -> Stars {
  stars_of_ending(poem_of(limerick) else return 0, limerick.lines[4])
}
