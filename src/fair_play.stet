// A proof that every round can be won. It plays the real round as a careful player would, by
// steering and waiting. The game never runs this code.
import ./round { Round, drop_keeps_stars, is_unharmed }
import ./rules
import ./sky { Direction, rows }

// Wherever play has got to, steering is enough to win from there, with no heart or license lost,
// and with all the stars that were within reach.
pub fn win(edit round: Round) {
  require round.outcome() is :playing
  claim round.outcome() is :won and is_unharmed(old round, round)
  claim rules.stars_of(round.line.words) >= (old round).line.stars_in_reach()
  claim never panics
  claim terminates

  while round.outcome() is :playing {
    decreases round.line.puzzle.goal.pattern.size - round.line.position.beat

    catch_next_word(edit round)
  }
}

// The loop has one tick for each row, so nobody has to wait longer for a word than it takes
// to cross the sky.
fn catch_next_word(edit round: Round) {
  require round.outcome() is :playing
  claim round.line.position.beat > old round.line.position.beat
  claim round.line.stars_in_reach() >= (old round).line.stars_in_reach()
  claim is_unharmed(old round, round) and identical(round.line.puzzle, old round.line.puzzle)

  for waited in 0..rows {
    invariant identical(round.line, old round.line) and is_unharmed(old round, round)
    invariant any row in waited..rows { drop_keeps_stars(round.line, round.sky.drops[row]) }

    is_wanted = round.sky.drops[rows - 1] is some(drop) and round.line.keeps_stars(drop.word)
    meet_lowest_word(edit round, is_wanted)
    round.tick()
    if is_wanted { return }
  }
}

// Steers under the word that's about to land if it's wanted, and otherwise clear of it.
fn meet_lowest_word(edit round: Round, is_wanted: Bool) {
  claim if round.sky.drops[rows - 1] is some(drop) { round.basket.is_under(drop) == is_wanted }
  claim identical(round.line, old round.line)
  claim round.sky == old round.sky and is_unharmed(old round, round)

  drop = round.sky.drops[rows - 1] else return
  for direction in Direction.all {
    for _ in 0..15 {
      if round.basket.is_under(drop) == is_wanted { return }
      round.steer(direction)
    }
  }
}
