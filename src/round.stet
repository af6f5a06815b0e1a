// The play for one poem: words fall, and each one that's caught joins the line or costs a heart.
import random { Rng }
import ./dropper
import ./line { Line }
import ./puzzle { Refusal }
import ./rules { can_be_completed }
import ./sky { Basket, Direction, Drop, Sky }
import ./words { Word }

pub const max_hearts = 3

pub type Hearts = Int where 0 <= it <= max_hearts
pub type Percent = Int where 0 <= it <= 100
pub type Outcome = playing | won | lost
pub type Event = kept(Word) | bounced(Word, Refusal) | tossed(Word)

pub type Round {
  pub readonly line: Line,
  pub readonly sky: Sky,
  pub readonly basket: Basket,
  pub readonly hearts: Hearts,
  // The latest thing that happened to the line.
  pub readonly event: Event?,
  // How likely a row is to get a word that the rules don't call for.
  pub readonly crowding: Percent,
  rng: Rng,
}
  claim every drop in @sky.drops {
    if drop is some(falling) { @line.puzzle.words.has(falling.word) }
  }
  // Until the line is finished, a word that leads to a finished line is always in the air.
  claim @line.is_accepted() or has_hope(@line, @sky)

// There's a word here, and some words could finish the line after it.
pub spec fn is_helpful(line: Line, drop: Drop?) -> Bool {
  drop is some(falling)
    and can_be_completed(line.puzzle.goal, line.puzzle.words, line.words + [falling.word])
}

pub spec fn has_hope(line: Line, sky: Sky) -> Bool {
  any drop in sky.drops { is_helpful(line, drop) }
}

pub fn Round.new(take line: Line, crowding: Percent, seed: u64) -> Round {
  claim identical(result.line, line) and result.hearts == 3 and result.crowding == crowding
  claim every row in 1..sky.rows { result.sky.drops[row] is none }
  claim never panics

  var sky = Sky.new(), rng = random.new(seed)
  keep_hope_alive(line, edit sky, edit rng)
  Round { line, sky, basket: Basket.new(), hearts: max_hearts, event: none, crowding, rng }
}

pub fn Round.outcome(self) -> Outcome {
  claim (result is :won) == rules.is_last_line(@line.puzzle.goal, @line.words)
  claim (result is :lost) == (result is not :won and @hearts == 0)

  if @line.is_accepted() { :won } else if @hearts == 0 { :lost } else { :playing }
}

pub fn Round.steer(edit self, direction: Direction) {
  // The basket moves, and nothing else does.
  claim @basket == sky.steered(old @basket, direction, 1)
  claim identical(self, Round { ..old self, basket: @basket })

  @basket.steer(direction)
}

// Moves the words down a row, deals with one that lands in the basket, and may drop another.
pub fn Round.tick(edit self) {
  // A catch costs a heart only if no words could have finished the line after it.
  claim if (old self).outcome() is :playing
      and (old @sky.drops)[sky.rows - 1] is some(drop)
      and @basket.is_under(drop) {
    if can_be_completed(@line.puzzle.goal, @line.puzzle.words, old @line.words + [drop.word]) {
      @line.words == old @line.words + [drop.word] and @hearts == old @hearts
    } else {
      @line.words == old @line.words and @hearts == old @hearts - 1
    }
  } else {
    @line.words == old @line.words and @hearts == old @hearts
  }

  // Every word comes down one row, in its own columns. A tick replaces none of them.
  claim if (old self).outcome() is :playing {
    @sky.drops[1..] == (old @sky.drops)[..sky.rows - 1]
  } else {
    @sky == old @sky
  }

  claim @basket == old @basket and identical(@line.puzzle, old @line.puzzle)
  claim @crowding == old @crowding
  claim never panics
  claim terminates

  if @outcome() is not :playing { return }

  if @sky.fall() is some(drop) and @basket.is_under(drop) {
    if @line.add(drop.word) is some(reason) {
      @hearts -= 1
      @event = :bounced(drop.word, reason)
    } else {
      @event = :kept(drop.word)
    }
  }

  if @line.is_accepted() { return }

  // Two empty rows together would be dull.
  if @sky.drops[1] is none or @rng.below(100) < @crowding {
    word = dropper.mixed(@line, @sky.words(), edit @rng)
    @sky.release(word, edit @rng)
  }

  keep_hope_alive(@line, edit @sky, edit @rng)
}

// Throws the last word out of the line, for a player who hopes for a better one.
pub fn Round.toss(edit self) {
  // It takes back the last word and its points, and the words before it stay.
  claim if (old self).outcome() is :playing and (old @line.words).last() is some(word) {
    @line.words + [word] == old @line.words
      and @line.points() == (old @line).points() - word.points()
  } else {
    @line.words == old @line.words and @sky == old @sky
  }

  // It costs no heart, and neither ends the round nor brings it back.
  claim @hearts == old @hearts and @outcome() == (old self).outcome()

  // It replaces only the word in the top row, and only if nothing in the air would help.
  claim @sky.drops[1..] == (old @sky.drops)[1..]
  claim if has_hope(@line, old @sky) { @sky == old @sky }

  claim @basket == old @basket and identical(@line.puzzle, old @line.puzzle)
  claim @crowding == old @crowding
  claim never panics
  claim terminates

  if @outcome() is not :playing { return }
  @event = :tossed(@line.take_back() else return)
  keep_hope_alive(@line, edit @sky, edit @rng)
}

// Drops a helpful word if there's none in the air. Call it whenever the line or the sky has
// changed.
fn keep_hope_alive(line: Line, edit sky: Sky, edit rng: Rng) {
  if line.is_accepted()
      or sky.drops.any(drop => drop is some(falling) and line.welcomes(falling.word)) {
    return
  }

  word = dropper.helpful(line, sky.words(), edit rng)
  sky.release(word, edit rng)
}
