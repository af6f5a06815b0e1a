// A word, with the stresses and the rhyme that are stored for it.
import ./grammar { Kind }

pub type Stress = weak | strong

// How a word ends, from its last strong syllable on. Each is named after one of its words.
pub type Rhyme =
  | moon
  | boat
  | sea
  | hat
  | bread
  | zoo
  | train
  | queen
  | peas
  | hair
  | lake
  | belly
  | noodle

pub const max_letters = 14

pub type Letters = Text where 1 <= it.size <= max_letters
pub type Stresses = List<Stress> where it.size >= 1

pub data Word {
  // The strong syllables are in capitals, as in "baNAna".
  shown: Letters,
  stresses: Stresses,
  kind: Kind,
  // It's none if the word rhymes with no poem.
  rhyme: Rhyme?,
  // Whether it belongs to the scene of the poem that it falls in.
  is_story: Bool = false,
}

// Makes a word from syllables such as "ba-NA-na", where the strong ones are in capitals.
pub fn Word.new(syllables: Str, kind: Kind, rhyme: Rhyme? = none) -> Word {
  require 1 <= syllables.replace("-", "").size <= max_letters

  Word { shown: syllables.replace("-", ""), stresses: stresses_of(syllables), kind, rhyme }
}

// Reads the stresses of syllables such as "ba-NA-na" or "da-DUM-da-da-DUM".
pub fn stresses_of(syllables: Str) -> List<Stress> {
  syllables.split('-')
    .map(syllable => if syllable == syllable.lower_ascii() { Stress.weak } else { Stress.strong })
}

pub fn Word.spelling(self) -> Text { @shown.lower_ascii() }

// How many columns it takes up as it falls.
pub fn Word.width(self) -> Size { @shown.size }

// Squaring the length makes one long word worth more than the short ones that it replaces.
pub fn Word.points(self) -> Size { @shown.size * @shown.size }

// A longer word always scores more, and is wider.
pub proof fn longer_scores_more(short: Word, long: Word) {
  require short.shown.size < long.shown.size
  claim short.points() < long.points() and short.width() < long.width()
}

test "capitals mark the strong syllables" {
  banana = Word("ba-NA-na", :singular)
  expect banana.stresses == [:weak, :strong, :weak]
  expect banana.shown == "baNAna" and banana.spelling() == "banana"
  expect banana.width() == 6 and banana.points() == 36
}
