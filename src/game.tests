import ./player { Aim, play_row }

fn finish_round(edit game: Game, aim: Aim) {
  while game.round.outcome() is :playing { play_row(edit game.round, aim) }
}

test "a win keeps the score, and brings a faster poem" {
  var game = Game(1)
  expect game.score() == 0 and game.period() == 800ms
  finish_round(edit game, :catch_helpful)
  points = game.round.line.points()
  game.advance()
  expect game.level == 1 and game.score() == points and game.period() == 750ms
  expect game.round.line.words.is_empty() and game.round.hearts == round.max_hearts
}

test "a lost line scores nothing, and the next game starts from scratch" {
  var game = Game(2)
  finish_round(edit game, :catch_helpful)
  points = game.score()
  game.advance()
  while game.round.line.words.is_empty() { play_row(edit game.round, :catch_helpful) }
  expect game.score() > points

  finish_round(edit game, :catch_harmful)
  expect game.score() == points
  game.advance()
  expect game.level == 0 and game.score() == 0
}

test "a poem can't be skipped" {
  var game = Game(3)
  first = game.poem
  game.advance()
  expect game.poem == first
}

test "every poem comes up before any is repeated, and the pace levels off" {
  var game = Game(4), seen = Set<Text>()
  for _ in poems.all {
    seen.add(game.poem.lines[0])
    finish_round(edit game, :catch_helpful)
    game.advance()
  }

  expect seen.size == poems.all.size and game.period() == 300ms
}

test "the ending that's suggested keeps the player's words" {
  var game = Game(5)
  while game.round.line.words.size < 2 { play_row(edit game.round, :catch_helpful) }
  ending = game.possible_ending()
  expect ending.is_accepted() and ending.words[..2] == game.round.line.words
}
