// A player for tests, who sees only what's on the screen and uses only the basket.
import /test/referee { Referee }
import ./line { Line }
import ./round { Round }
import ./sky { Basket, Direction, rows }
import ./words { Word }

pub type Aim = catch_helpful | catch_harmful | catch_excusable | dodge

pub fn referee_of(line: Line) -> Referee {
  goal = line.puzzle.goal
  Referee { pattern: goal.pattern, rhyme: goal.rhyme, vocabulary: line.puzzle.words }
}

// This asks the referee, and not the game.
pub fn is_helpful(line: Line, word: Word) -> Bool { referee_of(line).helps(line.words, word) }

// Whether the word keeps the stars within reach, by the referee too.
pub fn keeps_stars(line: Line, word: Word) -> Bool {
  referee = referee_of(line)
  referee.most_stars(line.words + [word]) == referee.most_stars(line.words)
}

// Whether a license could pay for the word, by the referee too.
pub fn is_excusable(line: Line, word: Word) -> Bool {
  referee_of(line).hears_no_fault(line.words + [word]) and not is_helpful(line, word)
}

// The steps that catch or dodge the word that's about to land.
pub fn moves(round: Round, aim: Aim) -> List<Direction> {
  drop = round.sky.drops[rows - 1] else return []
  wants = match aim {
    :catch_helpful => is_helpful(round.line, drop.word)
    :catch_harmful => not is_helpful(round.line, drop.word)
    :catch_excusable => is_excusable(round.line, drop.word)
    :dodge => false
  }

  moves_to(round, wants)
}

pub fn moves_to(round: Round, wants: Bool) -> List<Direction> {
  drop = round.sky.drops[rows - 1] else return []
  for distance in 0..=sky.columns {
    for direction in Direction.all {
      var basket = copy round.basket
      for _ in 0..distance { basket.steer(direction) }
      if basket.is_under(drop) == wants { return List.filled(distance, direction) }
    }
  }

  panic("the basket can't get there")
}

pub fn play_row(edit round: Round, aim: Aim) {
  for direction in moves(round, aim) { round.steer(direction) }
  round.tick()
}

// Dodges every word for this many rows, and returns those that are dropped meanwhile.
pub fn watch(edit round: Round, count: Size) -> List<Word> {
  var dropped = List<Word>()
  for _ in 0..count {
    play_row(edit round, :dodge)
    if round.sky.drops[0] is some(drop) { dropped.push(drop.word) }
  }

  dropped
}

fn after_press(basket: Basket, press: Direction?) -> Basket {
  var moved = copy basket
  if press is some(direction) { moved.steer(direction) }
  moved
}

const places: List<Basket> = all_places()
const presses: List<Direction?> = [none, :left, :right]

// Where the basket can be at the next tick, if one press a row is then to catch the word in the
// `wanted` row and dodge the others.
fn safe_places(round: Round, wanted: Size?) -> List<Basket> {
  var safe = copy places
  for row, drop in round.sky.drops {
    safe = places.filter(basket => {
      (drop is some(falling) and basket.is_under(falling)) == (wanted == row)
        and presses.any(press => safe.has(after_press(basket, press)))
    })
  }

  safe
}

fn all_places() -> List<Basket> {
  var basket = Basket.new(), found = List<Basket>()
  for direction in Direction.all {
    for _ in 0..sky.columns {
      basket.steer(direction)
      found.push_unique(basket)
    }
  }

  found
}

// Presses one key at most, toward the lowest word that it wants and can reach safely.
pub fn play_row_slowly(edit round: Round, wants: fn(Line, Word) -> Bool) {
  var targets = List<Size?>()
  for row, drop in reverse round.sky.drops {
    if drop is some(falling) and wants(round.line, falling.word) { targets.push(row) }
  }

  for wanted in targets + [none] {
    safe = safe_places(round, wanted)
    press = presses.first_where(each => safe.has(after_press(round.basket, each))) else continue
    if press is some(direction) { round.steer(direction) }
    return round.tick()
  }

  panic("one press a row can't dodge these words")
}
