// The last line of a limerick, as it's built word by word.
import ./puzzle { Position, Puzzle, Refusal }
import ./words { Word }

pub type Line {
  pub readonly puzzle: Frozen<Puzzle>,
  pub readonly words: List<Word> = [],
  pub readonly position: Position = Position {},
}

// Returns an empty line, or none if the puzzle's words can't finish one.
pub fn Line.start(take puzzle: Puzzle) -> Line? {
  if puzzle.helpful_words(Position {}).is_empty() { return none }
  Line { puzzle: Frozen.of(puzzle) }
}

pub fn Line.is_accepted(self) -> Bool { @position.beat == @puzzle.goal.pattern.size }

// Adds the word, or says why it can't.
pub fn Line.add(edit self, word: Word) -> Refusal? {
  match @puzzle.judge(@position, word) {
    :fits(next) => {
      @words.push(word)
      @position = next
      none
    }
    :refused(reason) => reason
  }
}

// Removes the last word, and returns it.
pub fn Line.take_back(edit self) -> Word? {
  removed = try @words.pop()
  @position = position_after(@words)
  removed
}

fn position_after(words: [Word]) -> Position {
  var position = Position {}
  for word in words {
    phrase = position.phrase.after(word.kind) else panic("the line isn't grammatical")
    position = Position { beat: position.beat + word.stresses.size, phrase }
  }

  position
}

pub fn Line.points(self) -> Int { @words.sum(word => word.points()) }

// Returns the words as they fell, except that "a" becomes "an" before a vowel.
pub fn Line.shown_words(self) -> List<Text> {
  List.filled_by(@words.size, at => {
    is_before_vowel = @words.get(at + 1) is some(next) and "aeiou".has(next.shown[0].lower_ascii())
    if @words[at].kind is :indefinite and is_before_vowel { "an" } else { @words[at].shown }
  })
}

// Returns the line as it would be printed in a book.
pub fn Line.written(self) -> Text {
  plain = @shown_words().join(" ").lower_ascii()
  "{plain.first_bytes(1).upper_ascii()}{plain[min(1, plain.size)..]}!"
}
