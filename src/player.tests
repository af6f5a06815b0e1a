// A player for tests, who sees only what's on the screen and uses only the basket.
import /test/referee { Referee }
import ./line { Line }
import ./round { Round }
import ./sky { Basket, Direction, rows }
import ./words { Word }

pub type Aim = catch_helpful | catch_harmful | dodge

pub fn referee_of(line: Line) -> Referee {
  goal = line.puzzle.goal
  Referee { pattern: goal.pattern, rhyme: goal.rhyme, vocabulary: line.puzzle.words }
}

// This asks the referee, and not the game.
pub fn is_helpful(line: Line, word: Word) -> Bool { referee_of(line).welcomes(line.words, word) }

// The steps that catch or dodge the word that's about to land.
pub fn moves(round: Round, aim: Aim) -> List<Direction> {
  drop = round.sky.drops[rows - 1] else return []
  wants = match aim {
    :catch_helpful => is_helpful(round.line, drop.word)
    :catch_harmful => not is_helpful(round.line, drop.word)
    :dodge => false
  }

  for distance in 0..=sky.columns {
    for direction in Direction.all {
      var basket = copy round.basket
      for _ in 0..distance { basket.steer(direction) }
      if basket.is_under(drop) == wants { return List.filled(distance, direction) }
    }
  }

  panic("the basket can't get there")
}

pub fn play_row(edit round: Round, aim: Aim) {
  for direction in moves(round, aim) { round.steer(direction) }
  round.tick()
}
