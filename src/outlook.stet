// The look-ahead's table: whether a line could still be finished, and with how many stars, from
// wherever it stands.
import ./grammar { Phrase }
import ./puzzle { Goal, Position }
import ./stars { Merit, Stars, Tally, merit_of }
import ./words { Word }

// All that matters about the words so far, to finishing the line and to its stars.
pub data Standing { position: Position = Position {}, tally: Tally = Tally {} }

// All that matters about a word that fits.
pub data Move { to: Position, merit: Merit }

pub fn Standing.after(self, move: Move) -> Standing {
  Standing { position: move.to, tally: @tally.after(move.merit) }
}

pub fn move_of(goal: Goal, from: Position, word: Word) -> Move? {
  :fits(to) = goal.step(from, word) else return none
  Move { to, merit: merit_of(word) }
}

// Some run of these words, each of which fits, goes from here to the last beat, and gets there with
// at least this many stars.
pub spec fn reaches_stars(goal: Goal, words: [Word], from: Standing, stars: Int) -> Bool {
  decreases goal.pattern.size - from.position.beat

  (from.position.beat == goal.pattern.size and from.tally.stars() >= stars) or any word in words {
    move_of(goal, from.position, word) is some(move)
      and reaches_stars(goal, words, from.after(move), stars)
  }
}

// It leaves out the standings at the last beat, and those from which the line can't be finished.
pub type Outlook { stars: Map<Standing, Stars> }

// It's 0 if the line can't be finished.
pub fn Outlook.most_stars(self, goal: Goal, from: Standing) -> Stars {
  if from.position.beat == goal.pattern.size { from.tally.stars() } else { @stars.get(from) else 0 }
}

// Any finished line earns a star, so the tally makes no difference to this.
pub fn Outlook.can_finish(self, goal: Goal, position: Position) -> Bool {
  @most_stars(goal, Standing { position }) > 0
}

pub spec fn Outlook.is_exact(self, goal: Goal, words: [Word], from: Standing) -> Bool {
  every stars in 1..=3 {
    (@most_stars(goal, from) >= stars) == reaches_stars(goal, words, from, stars)
  }
}

// Every word fills at least one beat, so working back from the last beat settles each position
// after all that it could lead to.
pub fn Outlook.new(goal: Goal, words: [Word]) -> Outlook {
  claim every from: Standing { result.is_exact(goal, words, from) }

  (phrases, tallies) = (Phrase.all(), Tally.all())
  var outlook = Outlook { stars: Map() }
  for beat in reverse 0..goal.pattern.size {
    for at, phrase in phrases {
      invariant every seen: Standing {
        is_settled = seen.position.beat > beat
          or (seen.position.beat == beat and phrases[..at].has(seen.position.phrase))
        if is_settled { outlook.is_exact(goal, words, seen) } else { not outlook.stars.has(seen) }
      }

      outlook.settle(goal, words, Position { beat, phrase }, tallies)
    }
  }

  outlook
}

// Fills in one position for every tally, once the later beats are done.
fn Outlook.settle(edit self, goal: Goal, words: [Word], position: Position, tallies: [Tally]) {
  proved require position.beat < goal.pattern.size
  proved require every tally: Tally { tallies.has(tally) }
  proved require every seen: Standing {
    if seen.position.beat > position.beat { @is_exact(goal, words, seen) }
  }

  proved require every seen: Standing { @is_exact(goal, words, seen) or not @stars.has(seen) }
  claim every seen: Standing {
    if seen.position == position {
      @is_exact(goal, words, seen)
    } else {
      @stars.get(seen) == (old @stars).get(seen)
    }
  }

  moves = moves_from(goal, words, position)
  for at, tally in tallies {
    invariant every seen: Standing {
      if seen.position == position and tallies[..at].has(seen.tally) {
        @is_exact(goal, words, seen)
      } else {
        @stars.get(seen) == (old @stars).get(seen)
      }
    }

    from = Standing { position, tally }
    most = @best_of(goal, words, from, moves)
    if most > 0 { @stars[from] = most }
  }
}

spec fn are_moves(goal: Goal, words: [Word], from: Position, moves: [Move]) -> Bool {
  (every move in moves {
    any word in words { move_of(goal, from, word) == move }
  })
    and (every word in words {
      if move_of(goal, from, word) is some(move) { moves.has(move) }
    })
}

// Hundreds of words make only a few different moves.
fn moves_from(goal: Goal, words: [Word], from: Position) -> List<Move> {
  claim are_moves(goal, words, from, result)

  var moves = List<Move>()
  for word in words {
    if move_of(goal, from, word) is some(move) { moves.push_unique(move) }
  }

  moves
}

// The most stars that any of the moves leads to.
fn Outlook.best_of(self, goal: Goal, words: [Word], from: Standing, moves: [Move]) -> Stars {
  proved require from.position.beat < goal.pattern.size
    and are_moves(goal, words, from.position, moves)
  proved require every seen: Standing {
    if seen.position.beat > from.position.beat { @is_exact(goal, words, seen) }
  }

  claim every stars in 1..=3 { (result >= stars) == reaches_stars(goal, words, from, stars) }

  moves.map(move => @most_stars(goal, from.after(move))).max() else 0
}
