// What a last line has to do, and which words can still get it there. Throughout the game, a word
// *helps* if the line could be finished after it, and *keeps the stars* if the line could then be
// finished with as many stars as it can now.
import ./grammar { Phrase }
import ./look_ahead_proofs
import ./outlook { Outlook, Standing, move_of, reaches_stars }
import ./stars { Stars }
import ./words { Rhyme, Stresses, Word }

pub data Goal { pattern: Stresses, rhyme: Rhyme }

// All that matters about the words so far: how many beats they fill, and what may follow them.
pub data Position { beat: Size = 0, phrase: Phrase = Phrase {} }

// Why a word can't come next. If several apply, it's the first of them.
pub type Refusal =
  | too_long
  | off_beat
  | no_rhyme  // It fills the last beat, and doesn't rhyme.
  | grammar
  | unfinished_sentence  // It fills the last beat, and needs another word after it.
  | dead_end             // It fits, but no words could finish the line after it.

pub type Verdict = fits(Position) | refused(Refusal)

// Judges a word by itself, without looking ahead.
pub fn Goal.step(self, from: Position, word: Word) -> Verdict {
  claim never panics
  claim if result is :fits(to) { from.beat < to.beat <= @pattern.size }

  if word.stresses.size > @pattern.size - from.beat { return :refused(:too_long) }
  beat = from.beat + word.stresses.size
  if @pattern[from.beat..beat] != word.stresses { return :refused(:off_beat) }
  is_last = beat == @pattern.size
  if is_last and word.rhyme != @rhyme { return :refused(:no_rhyme) }
  phrase = from.phrase.after(word.kind) else return :refused(:grammar)
  if is_last and not phrase.is_sentence() { return :refused(:unfinished_sentence) }

  :fits(Position { beat, phrase })
}

// Some run of these words, each of which fits, goes from here to the last beat.
pub spec fn reaches_end(goal: Goal, words: [Word], from: Position) -> Bool {
  decreases goal.pattern.size - from.beat

  from.beat == goal.pattern.size or any word in words {
    goal.step(from, word) is :fits(to) and reaches_end(goal, words, to)
  }
}

pub type Puzzle {
  pub readonly goal: Goal,
  pub readonly words: List<Word>,
  // It's worked out once, since every word is judged by it.
  outlook: Outlook,
}
  claim every from: Position {
    @outlook.can_finish(@goal, from) == reaches_end(@goal, @words, from)
  }
  claim every from: Standing { @outlook.is_exact(@goal, @words, from) }

pub fn Puzzle.new(take goal: Goal, take words: List<Word>) -> Puzzle {
  outlook = Outlook(goal, words)
  prove every position: Position {
    outlook.can_finish(goal, position) == reaches_end(goal, words, position)
  } by {
    look_ahead_proofs.reaching_the_end_earns_a_star(goal, words, Standing { position })
  }

  Puzzle { goal, words, outlook }
}

// A word fits only if the line can still be finished after it.
pub fn Puzzle.judge(self, from: Position, word: Word) -> Verdict {
  claim (result is :fits(_))
    == (@goal.step(from, word) is :fits(to) and reaches_end(@goal, @words, to))
  claim if result is :fits(_) { result == @goal.step(from, word) }

  verdict = @goal.step(from, word)
  if verdict is :fits(to) and not @outlook.can_finish(@goal, to) { return :refused(:dead_end) }
  verdict
}

pub fn Puzzle.helps(self, from: Position, word: Word) -> Bool { @judge(from, word) is :fits(_) }

// The words that lead from here to a finished line.
pub fn Puzzle.helpful_words(self, from: Position) -> List<Word> {
  @words.filter(word => @helps(from, word))
}

// The most stars that a line could be finished with from here.
pub fn Puzzle.most_stars(self, from: Standing) -> Stars {
  claim every stars in 1..=3 {
    (result >= stars) == reaches_stars(@goal, @words, from, stars)
  }

  @outlook.most_stars(@goal, from)
}

// Where the word leads, if the line could then be finished with as many stars as it can now.
pub fn Puzzle.step_keeping_stars(self, from: Standing, word: Word) -> Standing? {
  to = from.after(try move_of(@goal, from.position, word))
  if @most_stars(to) >= @most_stars(from) { to } else { none }
}

// The words that keep the stars within reach from here.
pub fn Puzzle.words_keeping_stars(self, from: Standing) -> List<Word> {
  @words.filter(word => @step_keeping_stars(from, word) is not none)
}
