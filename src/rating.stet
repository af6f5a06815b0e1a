// The stars of a collected limerick. They go by its text, which may be older than the stars or may
// have been reworded by hand.
import unicode
import ./collection { Limerick }
import ./poems { Poem }
import ./stars { Merit, Stars, Tally, names_hero }

// These two differ on purpose, and making them alike would change the stars of saved limericks. In
// a poem's four lines, the opening mark ‘ is ordinary punctuation, so "hadn‘t" is two words and
// matches no poem. In an ending it's an apostrophe too, so "witch‘s" is one word and earns no star.
fn is_apostrophe_in_poem(character: Char) -> Bool { character is '\'' | '’' }

fn is_apostrophe_in_ending(character: Char) -> Bool { character is '\'' | '’' | '‘' }

fn is_in_word(character: Char) -> Bool {
  // This only saves time. Most characters are these, and needn't be looked up in Unicode's tables.
  if character is 'a'..='z' | 'A'..='Z' { return true }
  not (character.is_space() or unicode.is_punctuation_or_symbol(character))
}

// One of the first four lines, as it's matched to a poem's: with no capitals or punctuation, and
// one space between each word and the next. So "hadn't" matches "hadnt".
fn plain(line: Str) -> Text {
  var found = Text(), has_gap = false
  found.reserve(line.size)
  for character in line.chars {
    if is_apostrophe_in_poem(character) { continue }
    if not is_in_word(character) {
      has_gap = not found.is_empty()
      continue
    }

    if has_gap { found.push(' ') }
    has_gap = false
    found.push_char(unicode.lower_char(character))
  }

  found
}

type PlainPoem { poem: Poem, plain_lines: List<Text> }

const by_plain_first_line: Map<Text, PlainPoem> = Map.of(poems.all, poem => {
  plain_lines = poem.lines[..].map(line => plain(line))
  (plain(poem.first_line()), PlainPoem { poem, plain_lines })
})

// The poem that its first four lines are.
pub fn poem_of(limerick: Limerick) -> read Poem? {
  known = try by_plain_first_line.get(plain(limerick.lines[0]))
  for at in 1..4 {
    // Most lines are as the game wrote them, and it's quicker to see that.
    line = limerick.lines[at]
    if line != known.poem.lines[at] and plain(line) != known.plain_lines[at] { return none }
  }

  known.poem
}

// An apostrophe inside a word stays there, so "owl's" isn't "owls". One at either end is only
// punctuation.
pub fn stars_of_ending(poem: Poem, last_line: Str) -> Stars {
  var tally = Tally {}
  lowered = unicode.lower_simple(last_line)
  pieces =
    unicode.split_where(lowered, each => not is_in_word(each) and not is_apostrophe_in_ending(each))
  for piece in pieces {
    word = unicode.trim_where(piece, is_apostrophe_in_ending)
    if word.is_empty() { continue }
    tally = tally.after(Merit { is_hero: names_hero(word), is_story: poem.story.words().has(word) })
  }

  tally.stars()
}

pub fn stars_of(limerick: Limerick) -> Stars {
  stars_of_ending(poem_of(limerick) else return 0, limerick.lines[4])
}
