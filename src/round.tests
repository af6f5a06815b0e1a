import ./player { Aim, play_row, referee_of }
import ./poems

fn start(number: Size, seed: u64, crowding: Percent = 50) -> Round {
  poem = poems.all[number % poems.all.size]
  Round(Line.start(poem.puzzle()) else panic("it can't be finished"), crowding, seed)
}

fn play_until(edit round: Round, aim: Aim, is_done: fn(Round) -> Bool) {
  for _ in 0..150 {
    if is_done(round) { return }
    play_row(edit round, aim)
  }

  panic("it took too long")
}

test "a careful player finishes every poem, and loses no heart" {
  var round = start(each(0..poems.all.size), 7)
  play_until(edit round, :catch_helpful, now => now.outcome() is :won)
  expect round.hearts == max_hearts and referee_of(round.line).accepts(round.line.words)
}

// At the fastest pace, that's a key every 0.3 s.
test "one press a row is enough to win under the most crowded sky, with no heart lost" {
  number = each(0..poems.all.size)
  var round = start(number, u64(number), crowding: 90)
  for _ in 0..300 {
    if round.outcome() is :playing { player.play_row_slowly(edit round) }
  }

  expect round.outcome() is :won and round.hearts == max_hearts
}

test "three bad catches lose the round, and then nothing moves" {
  var round = start(0, 1)
  play_until(edit round, :catch_harmful, now => now.outcome() is :lost)
  expect round.hearts == 0 and round.line.words.is_empty() and round.event is some(:bounced(_, _))

  before = round.sky.words()
  round.tick()
  expect round.sky.words() == before
}

test "helpful words keep coming to a player who dodges them all, and so do others" {
  var round = start(0, 2, crowding: each(0, 100)), helpful = 0, harmful = 0
  for _ in 0..300 {
    play_row(edit round, :dodge)
    if round.sky.drops[0] is some(drop) {
      if player.is_helpful(round.line, drop.word) { helpful += 1 } else { harmful += 1 }
    }
  }

  expect round.hearts == max_hearts and round.line.words.is_empty()
  expect helpful >= 30 and harmful >= 30
}

test "tossing a word costs no heart, and a finished line keeps its words" {
  var round = start(0, 3)
  round.toss()
  expect round.event is none

  play_until(edit round, :catch_helpful, now => now.line.words.size == 1)
  round.toss()
  expect round.line.words.is_empty()
    and round.hearts == max_hearts
    and round.event is some(:tossed(_))

  play_until(edit round, :catch_helpful, now => now.outcome() is :won)
  round.toss()
  expect round.outcome() is :won
}

type Step = play(Aim) | toss | wait

test "however it's played, a helpful word is in the air" (
  number: u8,
  seed: u64,
  crowding: Percent,
  steps: List<Step>,
) {
  var round = start(Size(number), seed, crowding)
  for _ in 0..sky.rows { round.tick() }
  for step in steps {
    match step {
      :play(aim) => play_row(edit round, aim)
      :toss => round.toss()
      :wait => round.tick()
    }

    expect round.outcome() is :won
      or round.sky.words().any(word => player.is_helpful(round.line, word))
  }
}
