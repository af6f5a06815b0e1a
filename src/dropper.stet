// Chooses which word falls next.
import random { Rng }
import ./grammar { Kind }
import ./line { Line }
import ./outlook { Standing }
import ./words { Word }

// How often a story word is chosen if one would do, until the line has one.
const story_percent = 25

// The sets of words that `mixed` draws from, and how often it tries each one first. A catch spoils
// most of the words in the air, so the `later` ones are chosen to follow those ahead of them.
table Source        | percent: Size {
  helps             | 20
  helps_later       | 15
  keeps_stars_later | 25
  near_miss         | 20
  any_word          | 20
}

// The source for each roll from 0 to 99.
const source_by_roll: List<Source> =
  Source.all.flat_map(source => List.filled(source.percent, source))

// Chooses a word that keeps the stars within reach. It's a tossed one only if they've all been
// tossed. `in_air` is in landing order, here and below.
pub fn keeping_stars(line: Line, in_air: [Word], tossed: Set<Word>, edit rng: Rng) -> Word {
  proved require not line.is_accepted()
  claim line.puzzle.words.has(result) and line.keeps_stars(result) and line.helps(result)
  claim if tossed.has(result) {
    every word in line.puzzle.words {
      if line.keeps_stars(word) { tossed.has(word) }
    }
  }

  claim never panics

  candidates = line.words_keeping_stars()
  pick(untossed(candidates, tossed), line, in_air, edit rng)
    else pick(candidates, line, in_air, edit rng)
    else panic("the line can't be finished")
}

// Chooses a word that may help or hinder, and that hasn't been tossed. The odds in this file are
// tuned together, to the figures in dropper.tests.
pub fn mixed(line: Line, in_air: [Word], tossed: Set<Word>, edit rng: Rng) -> Word? {
  proved require not line.is_accepted()
  claim if result is some(word) {
    line.puzzle.words.has(word) and not tossed.has(word)
  } else {
    every word in line.puzzle.words { tossed.has(word) }
  }

  candidates = match source_by_roll[rng.below(100)] {
    :helps => line.puzzle.helpful_words(line.position)
    :helps_later => line.puzzle.helpful_words(standing_after_catches(line, in_air).position)
    :keeps_stars_later => line.puzzle.words_keeping_stars(standing_after_catches(line, in_air))
    :near_miss => near_misses(line)
    :any_word => line.puzzle.words
  }

  // A source may have no words here, or only tossed ones, and that mustn't leave the sky emptier. A
  // word that keeps the stars stands in, since it's no hazard. If those have all been tossed too,
  // any word will do.
  pick(untossed(candidates, tossed), line, in_air, edit rng)
    else pick(untossed(line.words_keeping_stars(), tossed), line, in_air, edit rng)
    else pick(untossed(line.puzzle.words, tossed), line, in_air, edit rng)
}

fn untossed(take words: List<Word>, tossed: Set<Word>) -> List<Word> {
  claim every word: Word {
    result.has(word) == ((old words).has(word) and not tossed.has(word))
  }

  words.retain(word => not tossed.has(word))
  words
}

// Where the line would stand if the player caught each word that keeps the stars, short of
// finishing it.
fn standing_after_catches(line: Line, in_air: [Word]) -> Standing {
  var standing = line.standing()
  for word in in_air {
    if line.puzzle.step_keeping_stars(standing, word) is some(next)
        and next.position.beat < line.puzzle.goal.pattern.size {
      standing = next
    }
  }

  standing
}

// Words of the right kind that have the wrong beat or don't rhyme. A dead end is left out, because
// the player can seldom see one coming.
fn near_misses(line: Line) -> List<Word> {
  line.puzzle.words.filter(word => {
    line.position.phrase.after(word.kind) is not none
      and line.puzzle.judge(line.position, word) is :refused(:off_beat | :too_long | :no_rhyme)
  })
}

// A kind is drawn before a word, or "the" would be lost among the nouns.
fn pick(candidates: [Word], line: Line, in_air: [Word], edit rng: Rng) -> Word? {
  claim if result is some(word) { candidates.has(word) } else { candidates.is_empty() }

  var pool = prefer(candidates, word => not is_stale(word, line, in_air))
  if not line.tally().has_story and rng.below(100) < story_percent {
    pool = prefer(pool, word => word.is_story)
  }

  kinds = Set.of(pool.map(word => drawn_as(word.kind))).keys()
  kind = try rng.choice(lots(kinds))
  rng.choice(pool.filter(word => drawn_as(word.kind) == kind))
}

// The words that pass the test, or all of them if none does.
fn prefer(words: [Word], is_better: fn(Word) -> Bool) -> List<Word> {
  better = words.filter(is_better)
  if better.is_empty() { copy words } else { better }
}

// Each of the kinds, as many times as it has shares.
fn lots(kinds: [Kind]) -> List<Kind> {
  claim every kind: Kind { result.has(kind) == kinds.has(kind) }

  var found = List<Kind>()
  for kind in kinds { found.grow_by(shares(kind), kind) }
  found
}

// The five linking verbs are drawn as one kind.
table drawn_as(kind: Kind) -> Kind {
  :half_linking or :seeming or :half_seeming => :linking
  else                                       => kind
}

// Few kinds fit a weak beat, so with equal shares most lines would have "quite" or "seemed". The
// hero's pronoun has only a chance or two to earn its star.
table shares(kind: Kind) -> Size {
  :degree  => 1
  :linking => 2
  :pronoun => 8
  else     => 4
}

// A line may well need a small word twice.
fn is_stale(word: Word, line: Line, in_air: [Word]) -> Bool {
  in_air.has(word) or (line.words.has(word) and word.stresses.has(:strong))
}
