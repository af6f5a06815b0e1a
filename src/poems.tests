import ./ear
import ./puzzle { Position }
import ./samples { poem_for }

fn spellings_in(line: Str) -> List<Text> {
  line.words().map(word => word.trim_chars(ascii_set(".,!?;:\"")).lower_ascii())
}

fn end_word(line: Str) -> Text { spellings_in(line).last() else panic("the line is blank") }

test "a poem's words suit its hero, and leave out the rhymes that it has used" {
  spellings = all[0].words().map(word => word.spelling())
  expect all[0].rhyme_words().map(word => Text(word.text)) == ["moon", "bassoon"]
  expect ["he", "his", "spoon"].all(word => spellings.has(word))
  expect not ["she", "her", "moon", "bassoon"].any(word => spellings.has(word))
}

test "punctuation isn't part of a rhyme" {
  expect last_word(`It said "Drat!"`) == EndWord { text: "Drat", column: 9 }
}

test "a poem's rhyme is the one that its first two lines end with" {
  for poem in all {
    known =
      vocabulary.all.filter(word => poem.rhyme_words().any(end => end.text == word.spelling()))
    expect known.all(word => word.rhyme == poem.rhyme)
  }
}

test "both of a poem's end words have its rhyme, even if they aren't in the vocabulary" {
  for poem in all {
    for line in poem.lines[..2] {
      expect (line, ear.rhyme_of(end_word(line))) == (line, some(poem.rhyme))
    }
  }
}

fn hero_named_by(word: Str) -> Hero? {
  if "he him his man vicar".words().has(word) { return :man }
  if "she her lady queen duchess countess".words().has(word) { return :woman }
  none
}

test "a poem's text says who its hero is, and never says otherwise" {
  for poem in all {
    named = spellings_in(poem.lines.join(" ")).filter_map(word => hero_named_by(word))
    expect (poem.lines[0], Set.of(named).keys()) == (poem.lines[0], [poem.hero])
  }
}

test "a poem's puzzle has the common words but its end words, its story's, and its hero's pronouns" {
  for poem in all {
    used = [end_word(poem.lines[0]), end_word(poem.lines[1])]
    pronouns = match poem.hero {
      :man => [Word("he", :pronoun), Word("his", :definite)]
      :woman => [Word("she", :pronoun), Word("her", :definite)]
    }

    puzzle = poem.puzzle()
    falling = vocabulary.all
      .map(word => Word { ..word, is_story: poem.story.words().has(word.spelling()) })
      .filter(word => word.is_story or vocabulary.common.has(word))
    expect puzzle.words == falling.filter(word => not used.has(word.spelling())) + pronouns
    expect puzzle.goal.rhyme == poem.rhyme
  }
}

test "the vocabulary has no pronoun that could disagree with a hero" {
  expect not vocabulary.all.any(word => "he his she her".words().has(word.spelling()))
}

test "a last line has a limerick's three feet, and trails off only if its rhyme does" {
  for poem in all {
    beats =
      poem.puzzle().goal.pattern.map(stress => if stress is :strong { "/" } else { "." }).join("")
    feet = if poem.rhyme is :belly | :noodle { "/../../." } else { "/../../" }
    expect beats == ".{feet}" or beats == "..{feet}"
  }
}

test "no two poems begin alike" {
  expect Set.of(all.map(poem => poem.lines[0])).size == all.size
}

test "every poem leaves several rhymes to choose from" {
  for poem in all {
    expect poem.words().count(word => word.rhyme == poem.rhyme) >= 5
  }
}

test "every poem can be finished, with a choice of first words" {
  for poem in all { expect poem.puzzle().helpful_words(Position {}).size >= 5 }
}

fn story_words(poem: Poem) -> List<Word> { poem.words().filter(word => word.is_story) }

test "a poem has eight nouns, verbs and adjectives of its own, with three from its four lines" {
  poem = each(all)
  story = story_words(poem)
  expect story.map(word => word.spelling()).sorted() == spellings_in(poem.story).sorted()
  expect story.size >= 8
  expect Set.of(story.map(word => word.kind.part)) == Set.of([:noun, :verb, :adjective])
  expect story.count(word => spellings_in(poem.lines.join(" ")).has(word.spelling())) >= 3
}

test "the keeper's story words" {
  expect story_words(poem_for("A keeper")).map(word => word.shown).sorted()
    == ["BUBbles", "BUBbly", "KEEPer", "LATHered", "LLAma", "SLIPPED", "SLOPE", "SOAP"]
}

test "a reserved word is in one story, and a common word is in one at most" {
  told = all.flat_map(poem => spellings_in(poem.story))
  expect Set.of(told).size == told.size
  expect vocabulary.reserved.all(word => told.has(word.spelling()))
}

// Whether the word is a story word in this poem, or none if it doesn't fall there.
fn is_story_in(opening: Str, shown: Str) -> Bool? {
  poem_for(opening).words().first_where(word => word.shown == shown)?.is_story
}

test is_story_in {
  "A keeper", "LLAma" => true
  "A vicar", "LLAma"  => none
  "A keeper", "GOAT"  => false
  "A bishop", "FROG"  => true
  "A keeper", "FROG"  => false
}
