// The most stars that a line could still be finished with, from wherever it stands.
import ./grammar { Phrase }
import ./puzzle { Goal, Position }
import ./stars { Merit, Stars, Tally, merit_of }
import ./words { Word }

// All that matters about the words so far, to finishing the line and to its stars.
pub data Standing { position: Position = Position {}, tally: Tally = Tally {} }

// All that matters about a word that fits.
pub data Move { to: Position, merit: Merit }

pub fn Standing.after(self, move: Move) -> Standing {
  Standing { position: move.to, tally: @tally.after(move.merit) }
}

pub fn move_of(goal: Goal, from: Position, word: Word) -> Move? {
  :fits(to) = goal.step(from, word) else return none
  Move { to, merit: merit_of(word) }
}

// Some run of these words, each of which fits, goes from here to the last beat, and gets there with
// at least this many stars.
pub spec fn reaches_stars(goal: Goal, words: [Word], from: Standing, stars: Int) -> Bool {
  decreases goal.pattern.size - from.position.beat

  (from.position.beat == goal.pattern.size and from.tally.stars() >= stars) or any word in words {
    move_of(goal, from.position, word) is some(move)
      and reaches_stars(goal, words, from.after(move), stars)
  }
}

// It leaves out the standings at the last beat, and those from which no word fits.
pub type Outlook { stars: Map<Standing, Stars> }

// It's 0 if the line can't be finished.
pub fn Outlook.most_stars(self, goal: Goal, from: Standing) -> Stars {
  if from.position.beat == goal.pattern.size { from.tally.stars() } else { @stars.get(from) else 0 }
}

// As in Puzzle.new, working back from the last beat settles each position after all that it could
// lead to.
pub fn Outlook.new(goal: Goal, words: [Word]) -> Outlook {
  (phrases, tallies) = (Phrase.all(), Tally.all())
  var outlook = Outlook { stars: Map() }
  for beat in reverse 0..goal.pattern.size {
    for phrase in phrases {
      position = Position { beat, phrase }

      // Hundreds of words make only a few different moves.
      moves = Set.of(words.filter_map(word => move_of(goal, position, word))).keys()
      for tally in tallies {
        from = Standing { position, tally }
        most = moves.map(move => outlook.most_stars(goal, from.after(move))).max() else continue
        outlook.stars[from] = most
      }
    }
  }

  outlook
}
