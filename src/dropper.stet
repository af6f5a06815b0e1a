// Chooses which word falls next.
import random { Rng }
import ./grammar { Kind }
import ./line { Line }
import ./puzzle { Position }
import ./words { Word }

// Chooses a word that keeps the stars within reach. `in_air` is in landing order, here and below.
pub fn starry(line: Line, in_air: [Word], edit rng: Rng) -> Word {
  proved require not line.is_accepted()
  claim line.puzzle.words.has(result) and line.keeps_stars(result)

  pick(line.puzzle.starry_words(line.standing()), line, in_air, edit rng)
    else panic("the line can't be finished")
}

// Chooses a word that may help or hinder.
pub fn mixed(line: Line, in_air: [Word], edit rng: Rng) -> Word {
  proved require not line.is_accepted()
  claim line.puzzle.words.has(result)

  candidates = match rng.below(100) {
    0..=29 => line.puzzle.helpful_words(line.position)
    // A catch spoils most of the words in the air, so some are chosen to follow those ahead of
    // them.
    30..=59 => line.puzzle.helpful_words(position_after_catches(line, in_air))
    60..=79 => near_misses(line)
    else => line.puzzle.words
  }

  pick(candidates, line, in_air, edit rng) else starry(line, in_air, edit rng)
}

// Where the line would stand if the player caught each word that fits, short of finishing it.
fn position_after_catches(line: Line, in_air: [Word]) -> Position {
  var position = line.position
  for word in in_air {
    if line.puzzle.judge(position, word) is :fits(next)
        and next.beat < line.puzzle.goal.pattern.size {
      position = next
    }
  }

  position
}

// Words of the right kind that have the wrong beat or don't rhyme. A dead end is left out, because
// the player can seldom see one coming.
fn near_misses(line: Line) -> List<Word> {
  line.puzzle.words.filter(word => {
    line.position.phrase.after(word.kind) is not none
      and line.puzzle.judge(line.position, word) is :refused(:off_beat | :too_long | :no_rhyme)
  })
}

// Each kind of word is as likely as another, or "the" would be lost among the nouns.
fn pick(candidates: [Word], line: Line, in_air: [Word], edit rng: Rng) -> Word? {
  claim if result is some(word) { candidates.has(word) } else { candidates.is_empty() }

  fresh = candidates.filter(word => not is_stale(word, line, in_air))
  pool = if fresh.is_empty() { copy candidates } else { fresh }
  kinds = Set.of(pool.map(word => drawn_as(word.kind))).keys()
  kind = try rng.choice(kinds)
  rng.choice(pool.filter(word => drawn_as(word.kind) == kind))
}

// With a share each, "seemed" and "looked" would crowd out the other verbs.
table drawn_as(kind: Kind) -> Kind {
  :seeming      => :linking
  :half_seeming => :half_linking
  else          => kind
}

// A line may well need a small word twice.
fn is_stale(word: Word, line: Line, in_air: [Word]) -> Bool {
  in_air.has(word) or (line.words.has(word) and word.stresses.has(:strong))
}
