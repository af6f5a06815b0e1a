// What earns a finished line its stars.
import ./words { Word }

pub const max_stars = 3

// What each star after the first adds to a game's score.
pub const star_bonus = 100

// "He" or "she" earns a star if it's among this many words at the start of the line.
const opening_size = 2

pub type Stars = Int where 0 <= it <= max_stars

// All that matters to the stars about one word.
pub data Merit { is_hero: Bool, is_story: Bool }

pub fn names_hero(spelling: Str) -> Bool { spelling == "he" or spelling == "she" }

pub fn merit_of(word: Word) -> Merit {
  Merit { is_hero: names_hero(word.shown), is_story: word.is_story }
}

type OpeningWords = Int where 0 <= it <= opening_size

// All that matters to the stars about the words so far.
pub data Tally { opening_words: OpeningWords = 0, has_hero: Bool = false, has_story: Bool = false }

pub fn Tally.all() -> List<Tally> {
  claim every tally: Tally { result.has(tally) }

  var found = List<Tally>()
  for opening_words in 0..=opening_size {
    for has_hero in [false, true] {
      for has_story in [false, true] { found.push(Tally { opening_words, has_hero, has_story }) }
    }
  }

  found
}

pub fn Tally.after(self, merit: Merit) -> Tally {
  Tally {
    opening_words: min(@opening_words + 1, opening_size),
    has_hero: @has_hero or (merit.is_hero and @opening_words < opening_size),
    has_story: @has_story or merit.is_story,
  }
}

// What a line with this tally earns once it's finished.
pub fn Tally.stars(self) -> Stars {
  1 + (if @has_hero { 1 } else { 0 }) + (if @has_story { 1 } else { 0 })
}
