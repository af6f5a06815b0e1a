// The play for one poem: words fall, and each one that's caught joins the line, or else costs a
// heart or a poetic license.
import random { Rng }
import ./dropper
import ./line { Line }
import ./puzzle { Refusal }
import ./rules { can_be_completed, keeps_the_verse }
import ./sky { Basket, Direction, Drop, Sky }
import ./words { Word }

pub const max_hearts = 3
pub const max_licenses = 2

pub type Hearts = Int where 0 <= it <= max_hearts
pub type Licenses = Int where 0 <= it <= max_licenses
pub type Percent = Int where 0 <= it <= 100
pub type Outcome = playing | won | lost
pub type Cost = heart | license
pub type Event = kept(word: Word, loses_star: Bool) | bounced(Word, Refusal, Cost) | tossed(Word)

pub type Round {
  pub readonly line: Line,
  pub readonly sky: Sky,
  pub readonly basket: Basket,
  pub readonly hearts: Hearts,
  pub readonly licenses: Licenses,
  // The words that have been tossed out of the line, which the sky holds back.
  pub readonly tossed: Set<Word>,
  // The latest thing that happened to the line.
  pub readonly event: Event?,
  // How likely a row is to get a word that the rules don't call for.
  pub readonly crowding: Percent,
  rng: Rng,
}
  claim every drop in @sky.drops {
    if drop is some(falling) { @line.puzzle.words.has(falling.word) }
  }
  // Until the line is finished, a word that keeps its stars within reach is always in the air.
  claim @line.is_accepted() or sky_keeps_stars(@line, @sky)

// There's a word here, and some words could finish the line after it, with as many stars as any
// could now.
pub spec fn drop_keeps_stars(line: Line, drop: Drop?) -> Bool {
  drop is some(falling)
    and can_be_completed(line.puzzle.goal, line.puzzle.words, line.words + [falling.word])
    and rules.keeps_stars(line.puzzle.goal, line.puzzle.words, line.words, falling.word)
}

pub spec fn sky_keeps_stars(line: Line, sky: Sky) -> Bool {
  any drop in sky.drops { drop_keeps_stars(line, drop) }
}

// The top row has a tossed word only as a last resort: it keeps the stars within reach, no word
// below it does, and every word that would has been tossed.
spec fn respects_tosses(line: Line, tossed: Set<Word>, sky: Sky) -> Bool {
  if sky.drops[0] is some(top) and tossed.has(top.word) {
    drop_keeps_stars(line, top)
      and (every drop in sky.drops[1..] { not drop_keeps_stars(line, drop) })
      and (every word in line.puzzle.words {
        if rules.keeps_stars(line.puzzle.goal, line.puzzle.words, line.words, word) {
          tossed.has(word)
        }
      })
  }
}

// The word that lands in the basket at the next tick.
spec fn caught(round: Round) -> Word? {
  drop = try round.sky.drops[sky.rows - 1]
  if round.outcome() is :playing and round.basket.is_under(drop) { drop.word } else { none }
}

// No heart or license has been lost or gained.
pub spec fn is_unharmed(before: Round, after: Round) -> Bool {
  after.hearts == before.hearts and after.licenses == before.licenses
}

pub fn Round.new(take line: Line, crowding: Percent, seed: u64) -> Round {
  claim identical(result.line, line) and result.crowding == crowding
  claim result.hearts == 3 and result.licenses == 2 and result.tossed.is_empty()
  claim every row in 1..sky.rows { result.sky.drops[row] is none }
  claim never panics

  var sky = Sky.new(), rng = random.new(seed)
  keep_stars_in_reach(line, Set(), edit sky, edit rng)
  Round {
    line,
    sky,
    basket: Basket.new(),
    hearts: max_hearts,
    licenses: max_licenses,
    tossed: Set(),
    event: none,
    crowding,
    rng,
  }
}

pub fn Round.outcome(self) -> Outcome {
  claim (result is :won) == rules.is_last_line(@line.puzzle.goal, @line.words)
  claim (result is :lost) == (result is not :won and @hearts == 0)

  if @line.is_accepted() { :won } else if @hearts == 0 { :lost } else { :playing }
}

pub fn Round.steer(edit self, direction: Direction) {
  // The basket moves, and nothing else does.
  claim @basket == sky.steered(old @basket, direction, 1)
  claim identical(self, Round { ..old self, basket: @basket })

  @basket.steer(direction)
}

// Moves the words down a row, deals with one that lands in the basket, and may drop another.
pub fn Round.tick(edit self) {
  // A catch costs something only if no words could have finished the line after it. Then it stays
  // out of the line, and costs either one heart or one license.
  claim if caught(old self) is some(word) {
    if can_be_completed(@line.puzzle.goal, @line.puzzle.words, old @line.words + [word]) {
      @line.words == old @line.words + [word] and is_unharmed(old self, self)
    } else if old @licenses > 0 and keeps_the_verse(@line.puzzle.goal, old @line.words + [word]) {
      @line.words == old @line.words and @hearts == old @hearts and @licenses == old @licenses - 1
    } else {
      @line.words == old @line.words and @hearts == old @hearts - 1 and @licenses == old @licenses
    }
  } else {
    @line.words == old @line.words and is_unharmed(old self, self)
  }

  // Nobody loses a heart over the grammar or a dead end while they have a license to spend.
  claim if @hearts < old @hearts and @licenses > 0 {
    caught(old self) is some(word)
      and not keeps_the_verse(@line.puzzle.goal, old @line.words + [word])
  }

  // Every word comes down one row, in its own columns. A tick replaces none of them.
  claim if (old self).outcome() is :playing {
    @sky.drops[1..] == (old @sky.drops)[..sky.rows - 1]
  } else {
    @sky == old @sky
  }

  // It holds back the tossed words, and neither a catch nor a miss changes which those are.
  claim if (old self).outcome() is :playing { respects_tosses(@line, @tossed, @sky) }
  claim @tossed == old @tossed

  // Tosses don't empty the sky: while any word is left, one of the top two rows has a word.
  claim if @outcome() is :playing and @sky.drops[0] is none and @sky.drops[1] is none {
    every word in @line.puzzle.words { @tossed.has(word) }
  }

  claim @basket == old @basket and identical(@line.puzzle, old @line.puzzle)
  claim @crowding == old @crowding
  claim never panics
  claim terminates

  if @outcome() is not :playing { return }

  if @sky.fall() is some(drop) and @basket.is_under(drop) {
    in_reach = @line.stars_in_reach()
    if @line.add(drop.word) is some(reason) {
      cost = cost_of(reason, @licenses)
      match cost {
        :heart => @hearts -= 1
        :license => @licenses -= 1
      }

      @event = :bounced(drop.word, reason, cost)
    } else {
      @event = :kept(drop.word, @line.stars_in_reach() < in_reach)
    }
  }

  if @line.is_accepted() { return }

  // Two empty rows together would be dull.
  if @sky.drops[1] is none or @rng.below(100) < @crowding {
    if dropper.mixed(@line, @sky.words(), @tossed, edit @rng) is some(word) {
      @sky.release(word, edit @rng)
    }
  }

  keep_stars_in_reach(@line, @tossed, edit @sky, edit @rng)
}

// A player can see the beat and the rhyme, but can't always tell what else the game will refuse.
fn cost_of(reason: Refusal, licenses: Licenses) -> Cost {
  match reason {
    :too_long | :off_beat | :no_rhyme => :heart
    :grammar | :unfinished_sentence | :dead_end => if licenses > 0 { :license } else { :heart }
  }
}

// Throws the last word out of the line, for a player who hopes for a better one.
pub fn Round.toss(edit self) {
  // It takes back the last word and its points, and the words before it stay.
  claim if (old self).outcome() is :playing and (old @line.words).last() is some(word) {
    @line.words + [word] == old @line.words
      and @line.points() == (old @line).points() - word.points()
  } else {
    @line.words == old @line.words and @sky == old @sky
  }

  // That word now counts as tossed, along with those that already did, and no others.
  claim every word: Word {
    @tossed.has(word) == ((old @tossed).has(word) or @line.words + [word] == old @line.words)
  }

  // It neither costs nor returns a heart or a license, and neither ends the round nor brings it
  // back.
  claim is_unharmed(old self, self) and @outcome() == (old self).outcome()

  // It replaces only the word in the top row, and only if nothing in the air keeps the stars.
  claim @sky.drops[1..] == (old @sky.drops)[1..]
  claim if sky_keeps_stars(@line, old @sky) { @sky == old @sky }
  claim @sky == old @sky or respects_tosses(@line, @tossed, @sky)

  claim @basket == old @basket and identical(@line.puzzle, old @line.puzzle)
  claim @crowding == old @crowding
  claim never panics
  claim terminates

  if @outcome() is not :playing { return }
  word = @line.take_back() else return
  @tossed.add(word)
  @event = :tossed(word)
  keep_stars_in_reach(@line, @tossed, edit @sky, edit @rng)
}

// Drops a word that keeps the stars within reach, if there's none in the air. Call it whenever the
// line or the sky has changed.
fn keep_stars_in_reach(line: Line, tossed: Set<Word>, edit sky: Sky, edit rng: Rng) {
  if line.is_accepted()
      or sky.drops.any(drop => drop is some(falling) and line.keeps_stars(falling.word)) {
    return
  }

  word = dropper.keeping_stars(line, sky.words(), tossed, edit rng)
  sky.release(word, edit rng)
}
