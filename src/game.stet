// A run of poems, each faster than the last, which goes on until a line is lost.
import random { Rng }
import ./collection { Limerick }
import ./dropper
import ./line { Line }
import ./poems { Poem }
import ./round { Percent, Round }
import ./rules
import ./sky { Direction }

// The sky begins partly filled, so that the first word isn't long in coming.
const head_start_rows = 6

// How crowded the sky is for the first poem, what each limerick adds, and where that stops.
pub const first_crowding = 25
const crowding_per_limerick = 8
const max_crowding = 90

pub type Game {
  pub readonly poem: Poem,
  pub readonly round: Round,
  // How many poems came before this one.
  pub readonly level: Size,
  earlier_points: Int,
  // The poems that haven't come up since the last shuffle.
  deck: List<Poem>,
  rng: Rng,
}
  // The line is judged for the poem that's showing, under the sky that its level calls for.
  claim is_for(@round, @poem) and @round.crowding == crowding(@level)
  // No poem is in the deck twice, and the one that's showing isn't in it at all.
  claim are_all_different(@deck + [@poem])

spec fn are_all_different(some_poems: [Poem]) -> Bool {
  some_poems.all_distinct(poem => poem.first_line())
}

spec fn is_for(round: Round, poem: Poem) -> Bool {
  if poem.puzzle() returns puzzle { identical(round.line.puzzle, puzzle) }
}

spec fn is_fresh(round: Round) -> Bool {
  round.line.words.is_empty()
    and round.hearts == 3
    and round.licenses == 2
    and round.tossed.is_empty()
}

pub fn Game.new(seed: u64) -> Game {
  claim is_fresh(result.round) and result.level == 0 and result.score() == 0

  var rng = random.new(seed), deck = List<Poem>()
  poem = draw(edit deck, none, edit rng)
  round = start_round(poem, 0, rng.next())
  Game { poem, round, level: 0, earlier_points: 0, deck, rng }
}

pub fn Game.steer(edit self, direction: Direction) { @round.steer(direction) }

pub fn Game.toss(edit self) { @round.toss() }

pub fn Game.tick(edit self) { @round.tick() }

// Goes on to the next poem after a win, or to a new game after a loss.
pub fn Game.advance(edit self) {
  claim match (old @round).outcome() {
    :playing => identical(self, old self)
    :won => is_fresh(@round) and @level == old @level + 1 and @score() == (old self).score()
    :lost => is_fresh(@round) and @level == 0 and @score() == 0
  }

  // After a win or a loss, the next poem is a different one.
  claim if (old @round).outcome() is not :playing { @poem.first_line() != (old @poem).first_line() }

  match @round.outcome() {
    :playing => return
    :won => (@level, @earlier_points) = (@level + 1, @score())
    :lost => (@level, @earlier_points) = (0, 0)
  }

  @poem = draw(edit @deck, @poem, edit @rng)
  @round = start_round(@poem, @level, @rng.next())
}

// A line that's lost scores nothing.
pub fn Game.score(self) -> Int {
  if @round.outcome() is :lost { return @earlier_points }
  @earlier_points + @round.line.points() + @round.line.bonus()
}

// The poem with the line so far.
pub fn Game.limerick(self) -> Limerick {
  [first, second, third, fourth] = @poem.lines
  Limerick {
    lines: [first, second, third, fourth, @round.line.written()],
    points: @round.line.points(),
  }
}

// One way to finish the line so far with all the stars in reach, to show to a player who has lost
// it.
pub fn Game.possible_ending(self) -> Line {
  claim result.is_accepted() and rules.stars_of(result.words) >= @round.line.stars_in_reach()

  // With a copy of the generator, it's the same each time it's asked for.
  var line = copy @round.line, rng = copy @rng
  while not line.is_accepted() {
    invariant line.stars_in_reach() >= @round.line.stars_in_reach()

    word = dropper.keeping_stars(line, [], Set(), edit rng)
    if line.add(word) is not none { panic("a word that keeps the stars was refused") }
  }

  line
}

// How long a word takes to fall one row.
pub fn Game.period(self) -> Duration {
  claim result.ms() == if @level < 10 { 800 - 50 * @level } else { 300 }

  max(800ms - 50ms * @level, 300ms)
}

fn crowding(level: Size) -> Percent {
  min(first_crowding + crowding_per_limerick * level, max_crowding)
}

// The sky grows more crowded with each of the first nine limericks, and never thins out.
pub proof fn sky_fills_up(earlier: Size, later: Size) {
  require earlier < later
  claim crowding(earlier) <= crowding(later)
  claim if earlier < 9 { crowding(earlier) < crowding(later) }
}

// Takes the poem that follows `previous` from the end of the deck.
fn draw(edit deck: List<Poem>, previous: Poem?, edit rng: Rng) -> Poem {
  proved require if previous is some(poem) {
    are_all_different(deck + [poem])
  } else {
    deck.is_empty()
  }

  claim result.first_line() != previous?.first_line() and are_all_different(deck + [result])

  if deck.is_empty() {
    deck = poems.all
    rng.shuffle(edit deck)
    proof permutation_distinct(deck, poems.all, poem => poem.first_line())

    // Shuffling again leaves all the other orders equally likely.
    while deck.last()?.first_line() == previous?.first_line() {
      invariant are_all_different(deck)

      rng.shuffle(edit deck)
    }
  }

  deck.pop() else panic("there are no poems")
}

fn start_round(poem: Poem, level: Size, seed: u64) -> Round {
  // No word lands during the head start.
  claim is_fresh(result) and is_for(result, poem) and result.crowding == crowding(level)

  line = Line.start(poem.puzzle()) else panic("the vocabulary can't finish this poem")
  var round = Round(line, crowding(level), seed)
  for fallen in 0..head_start_rows {
    invariant every row in fallen + 1..sky.rows { round.sky.drops[row] is none }

    round.tick()
  }

  round
}
