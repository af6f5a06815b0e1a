import ./words { stresses_of }

const she = Word("she", :pronoun)
const the = Word("the", :definite)
const tickled = Word("TICK-led", :transitive)
const devoured = Word("de-VOURED", :transitive)
const hugged = Word("HUGGED", :transitive)
const goat = Word("GOAT", :singular, :boat)
const duck = Word("DUCK", :singular)
const remote = Word("re-MOTE", :adjective, :boat)
const walrus = Word("WAL-rus", :singular)

// Only "she TICKled the GOAT" finishes this.
fn small_puzzle() -> Puzzle {
  goal = Goal { pattern: stresses_of("da-DUM-da-da-DUM"), rhyme: :boat }
  Puzzle(goal, [she, the, tickled, devoured, hugged, goat, duck, remote, walrus])
}

// Judges the last of these words, after the others.
fn refusal(line: [Word]) -> Refusal? {
  puzzle = small_puzzle()
  var position = Position {}
  for at, word in line {
    match puzzle.judge(position, word) {
      :fits(next) => position = next
      :refused(reason) => {
        expect at == line.size - 1
        return reason
      }
    }
  }

  none
}

test "each reason to refuse a word" {
  expect refusal([she, tickled, the, goat]) is none
  expect refusal([she, goat]) == :grammar
  expect refusal([she, devoured]) == :off_beat
  expect refusal([she, tickled, the, walrus]) == :too_long
  expect refusal([she, tickled, the, duck]) == :no_rhyme
  expect refusal([she, tickled, remote]) == :unfinished_sentence
  expect refusal([she, hugged]) == :dead_end
  expect refusal([the]) == :dead_end
}

test "the beat and the rhyme are judged before the grammar" {
  expect refusal([she, tickled, the, devoured]) == :too_long
  expect refusal([she, remote]) == :off_beat
  expect refusal([she, tickled, the, she]) == :off_beat  // It doesn't rhyme either.
  expect refusal([she, tickled, the, hugged]) == :no_rhyme
}

test "with no words, or none that rhymes, nothing helps" {
  goal = small_puzzle().goal
  expect Puzzle(goal, []).helpful_words(Position {}).is_empty()
  expect Puzzle(goal, [she, tickled, the, duck]).helpful_words(Position {}).is_empty()
}

test "nothing follows a finished line" {
  end = Position { beat: 5, phrase: Phrase { stage: :has_object } }
  expect small_puzzle().helpful_words(end).is_empty()
}
