// The last line of a limerick, as it's built word by word.
import ./look_ahead_proofs { stands_at }
import ./outlook { Standing, reaches_stars }
import ./puzzle { Position, Puzzle, Refusal, reaches_end }
import ./rules { can_be_completed, can_earn, is_last_line, keeps_the_verse }
import ./stars { Stars, Tally, merit_of, star_bonus }
import ./words { Word }

pub type Line {
  pub readonly puzzle: Frozen<Puzzle>,
  pub readonly words: List<Word> = [],
  pub readonly position: Position = Position {},
}
  claim stands_at(@puzzle.goal, @words, @position)
  claim reaches_end(@puzzle.goal, @puzzle.words, Position {})
  claim reaches_end(@puzzle.goal, @puzzle.words, @position)
  claim every word in @words { @puzzle.words.has(word) }

// Nobody is left with a line that can't be finished.
pub proof fn never_stuck(line: Line) {
  claim can_be_completed(line.puzzle.goal, line.puzzle.words, line.words)

  look_ahead_proofs.reaching_the_end_completes(
    line.puzzle.goal, line.puzzle.words, line.words, line.position,
  )
}

// Returns an empty line, or none if the puzzle's words can't finish one.
pub fn Line.start(take puzzle: Puzzle) -> Line? {
  claim (result is not none) == can_be_completed(puzzle.goal, puzzle.words, [])
  claim if result is some(line) { line.words.is_empty() and identical(line.puzzle, puzzle) }

  proof look_ahead_proofs.reaching_the_end_is_exact(puzzle.goal, puzzle.words, [], Position {})
  if puzzle.helpful_words(Position {}).is_empty() { return none }
  Line { puzzle: Frozen.of(puzzle) }
}

pub fn Line.is_accepted(self) -> Bool {
  claim result == is_last_line(@puzzle.goal, @words)

  @position.beat == @puzzle.goal.pattern.size
}

// Whether the word, if it came next, would lead to a finished line.
pub fn Line.helps(self, word: Word) -> Bool {
  claim result == can_be_completed(@puzzle.goal, @puzzle.words, @words + [word])

  proof look_ahead_proofs.look_ahead_is_exact(@puzzle.goal, @puzzle.words, @words, @position, word)
  @puzzle.helps(@position, word)
}

// Adds the word, or says why it can't.
pub fn Line.add(edit self, word: Word) -> Refusal? {
  proved require @puzzle.words.has(word)
  claim (result is none) == can_be_completed(@puzzle.goal, @puzzle.words, old @words + [word])
  claim (result is some(:too_long | :off_beat | :no_rhyme))
    == not keeps_the_verse(@puzzle.goal, old @words + [word])
  claim @words == if result is none { old @words + [word] } else { old @words }
  claim identical(@puzzle, old @puzzle)

  proof look_ahead_proofs.look_ahead_is_exact(@puzzle.goal, @puzzle.words, @words, @position, word)
  match @puzzle.judge(@position, word) {
    :fits(next) => {
      @words.push(word)
      @position = next
      none
    }
    :refused(reason) => reason
  }
}

// Removes the last word, and returns it.
pub fn Line.take_back(edit self) -> Word? {
  claim result == (old @words).last()
  claim if result is some(word) { @words + [word] == old @words } else { @words == old @words }
  claim identical(@puzzle, old @puzzle)
  claim never panics

  proof never_stuck(self)
  removed = try @words.last()
  var shorter = Line { puzzle: @puzzle }
  for at, word in @words[..@words.size - 1] {
    invariant shorter.words == @words[..at] and identical(shorter.puzzle, @puzzle)

    proof look_ahead_proofs.beginning_can_be_completed(@puzzle.goal, @puzzle.words, @words, at + 1)
    if shorter.add(word) is not none { panic("a word that was accepted is now refused") }
  }

  self = shorter
  removed
}

pub fn Line.points(self) -> Int {
  claim result == @words.sum(word => word.shown.size * word.shown.size)

  @words.sum(word => word.points())
}

pub fn Line.tally(self) -> Tally {
  claim look_ahead_proofs.tallies(@words, result)

  var tally = Tally {}
  for word in @words { tally = tally.after(merit_of(word)) }

  tally
}

pub fn Line.standing(self) -> Standing {
  claim result.position == @position and look_ahead_proofs.tallies(@words, result.tally)

  // From there, the look-ahead reaches just the stars that the line could earn, and at least one.
  claim every stars in 1..=3 {
    reaches_stars(@puzzle.goal, @puzzle.words, result, stars)
      == can_earn(@puzzle.goal, @puzzle.words, @words, stars)
  } by {
    look_ahead_proofs.reaching_stars_is_exact(@puzzle.goal, @puzzle.words, @words, result, stars)
  }

  claim reaches_stars(@puzzle.goal, @puzzle.words, result, 1) by { never_stuck(self) }

  Standing { position: @position, tally: @tally() }
}

// The most stars that it could still be finished with.
pub fn Line.stars_in_reach(self) -> Stars {
  claim result >= 1
  claim every stars in 1..=3 {
    (result >= stars) == can_earn(@puzzle.goal, @puzzle.words, @words, stars)
  }

  claim if is_last_line(@puzzle.goal, @words) { result == rules.stars_of(@words) }

  @puzzle.most_stars(@standing())
}

// Whether the word, if it came next, would keep that many stars within reach.
pub fn Line.keeps_stars(self, word: Word) -> Bool {
  claim result == rules.keeps_stars(@puzzle.goal, @puzzle.words, @words, word)
  claim if result {
    can_be_completed(@puzzle.goal, @puzzle.words, @words + [word])
  }

  standing = @standing()
  prove every stars in 1..=3 {
    (outlook.move_of(@puzzle.goal, @position, word) is some(move)
        and reaches_stars(@puzzle.goal, @puzzle.words, standing.after(move), stars))
      == can_earn(@puzzle.goal, @puzzle.words, @words + [word], stars)
  } by {
    look_ahead_proofs.stars_ahead_are_exact(
      @puzzle.goal, @puzzle.words, @words, standing, word, stars,
    )
  }

  @puzzle.step_keeping_stars(standing, word) is not none
}

pub fn Line.words_keeping_stars(self) -> List<Word> { @puzzle.words_keeping_stars(@standing()) }

// What its stars add to the game's score.
pub fn Line.bonus(self) -> Int {
  claim result
    == if is_last_line(@puzzle.goal, @words) { 100 * (rules.stars_of(@words) - 1) } else { 0 }

  if @is_accepted() { star_bonus * (@tally().stars() - 1) } else { 0 }
}

// Returns the words as they fell, except that "a" becomes "an" before a vowel.
pub fn Line.shown_words(self) -> List<Text> {
  List.filled_by(@words.size, at => {
    is_before_vowel = @words.get(at + 1) is some(next) and "aeiou".has(next.shown[0].lower_ascii())
    if @words[at].kind is :indefinite and is_before_vowel { "an" } else { @words[at].shown }
  })
}

// Returns the line as it would be printed in a book.
pub fn Line.written(self) -> Text {
  plain = @shown_words().join(" ").lower_ascii()
  "{plain.first_bytes(1).upper_ascii()}{plain[min(1, plain.size)..]}!"
}
