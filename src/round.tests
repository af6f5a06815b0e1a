import /test/referee
import ./player { Aim, play_row, referee_of }
import ./poems
import ./samples { empty_line, line_for, word_for }
import ./wording

// The numbers go round the poems, so that any will do.
fn start(number: Size, seed: u64, crowding: Percent = 50) -> Round {
  Round(empty_line(poems.all[number % poems.all.size]), crowding, seed)
}

fn start_poem(opening: Str) -> Round { Round(line_for(opening), 50, 1) }

fn play_until(edit round: Round, aim: Aim, is_done: fn(Round) -> Bool) {
  for _ in 0..150 {
    if is_done(round) { return }
    play_row(edit round, aim)
  }

  panic("it took too long")
}

test "a careful player finishes every poem, and loses no heart" {
  var round = start(each(0..poems.all.size), 7)
  play_until(edit round, :catch_helpful, now => now.outcome() is :won)
  expect round.licenses == max_licenses
  expect round.hearts == max_hearts and referee_of(round.line).accepts(round.line.words)
}

// At the fastest pace, that's a key every 0.3 s.
test "one press a row is enough to win under the most crowded sky, with no heart lost" {
  number = each(0..poems.all.size)
  var round = start(number, u64(number), crowding: 90)
  for _ in 0..300 {
    if round.outcome() is :playing { player.play_row_slowly(edit round, player.is_helpful) }
  }

  expect round.outcome() is :won and round.hearts == max_hearts
}

// The referee is too slow to ask about every word in the air, so it only judges the result.
test "one press a row is enough for three stars too, with no heart or license lost" {
  number = each(0..poems.all.size)
  var round = start(number, u64(number), crowding: 90)
  for _ in 0..300 {
    if round.outcome() is :playing {
      player.play_row_slowly(edit round, (line, word) => line.keeps_stars(word))
    }
  }

  expect round.outcome() is :won and referee.stars(round.line.words) == 3
  expect round.hearts == max_hearts and round.licenses == max_licenses
}

test "bad catches lose the round, and then nothing moves" {
  var round = start(0, 1)
  play_until(edit round, :catch_harmful, now => now.outcome() is :lost)
  expect round.hearts == 0
    and round.line.words.is_empty()
    and round.event is some(:bounced(_, _, :heart))

  before = round.sky.words()
  round.tick()
  expect round.sky.words() == before
}

test "helpful words keep coming to a player who dodges them all, and so do others" {
  var round = start(0, 2, crowding: each(0, 100)), helpful = 0, harmful = 0
  for _ in 0..300 {
    play_row(edit round, :dodge)
    if round.sky.drops[0] is some(drop) {
      if player.is_helpful(round.line, drop.word) { helpful += 1 } else { harmful += 1 }
    }
  }

  expect round.hearts == max_hearts and round.line.words.is_empty()
  expect helpful >= 30 and harmful >= 30
}

test "tossing a word costs no heart, and a finished line keeps its words" {
  var round = start(0, 3)
  round.toss()
  expect round.event is none

  play_until(edit round, :catch_helpful, now => now.line.words.size == 1)
  round.toss()
  expect round.line.words.is_empty()
    and round.hearts == max_hearts
    and round.event is some(:tossed(_))

  play_until(edit round, :catch_helpful, now => now.outcome() is :won)
  round.toss()
  expect round.outcome() is :won
}

// Lands each of these words in the basket, and returns what's said of the last.
fn catch_words(edit round: Round, spellings: Str) -> Text {
  for spelling in spellings.words() {
    word = word_for(round.line, spelling)
    round.sky = Sky.new()
    round.sky.release(word, edit round.rng)
    for _ in 1..sky.rows { _ = round.sky.fall() }
    play_row(
      edit round,
      if player.is_helpful(round.line, word) { :catch_helpful } else { :catch_harmful },
    )
  }

  wording.report(round.event else panic("nothing was caught"), round.line).text
}

test "a license pays for good English that the game can't use, and the word still bounces" {
  var round = start_poem("A dentist")
  _ = catch_words(edit round, "till a very old goat went")
  before = copy round.line
  expect catch_words(edit round, "insane") == `The game can't use "inSANE" there. A license paid.`
  expect round.hearts == 3 and round.licenses == 1 and round.outcome() is :playing
  expect round.line.words == before.words and round.line.points() == before.points()
}

test "a license pays for a dead end, a toss doesn't return it, and then hearts pay" {
  var round = start_poem("A duchess")
  expect catch_words(edit round, "a remarkably")
    == `"reMARKably" leaves no room for the rhyme. A license paid.`
  round.toss()
  expect round.line.words.is_empty() and round.hearts == 3 and round.licenses == 1

  expect catch_words(edit round, "she took sausages home")
    == `The game can't use "HOME" there. A license paid.`
  expect round.hearts == 3 and round.licenses == 0
  expect catch_words(edit round, "off") == `The game can't use "OFF" there.`
  expect round.hearts == 2 and round.licenses == 0 and round.line.words.size == 3
}

test "a license pays for a rhyme that leaves the sentence hanging" {
  var round = start_poem("There was an old man")
  expect catch_words(edit round, "and galloped away with maroon")
    == `"maROON" leaves the sentence hanging. A license paid.`
  expect round.hearts == 3 and round.licenses == 1
}

test "a word that's off the beat costs a heart, even if its grammar is wrong too" {
  var round = start_poem("There was an old man")
  expect catch_words(edit round, "he tickled a spaghetti")
    == `"spaGHETti" goes da DUM da, not DUM da da.`
  expect round.hearts == 2 and round.licenses == 2
  _ = catch_words(edit round, "pickles")
  expect round.hearts == 2 and round.licenses == 1
}

test "no license pays for a missing rhyme, so a round can be lost with both unused" {
  var round = start_poem("There was an old man")
  expect catch_words(edit round, "he tickled a goat with a peas")
    == `"PEAS" would end the line without a rhyme.`
  expect round.hearts == 2
  _ = catch_words(edit round, "goat duck")
  expect round.outcome() is :lost and round.licenses == 2
}

test "a license doesn't change what a line scores" {
  var round = start_poem("A vicar")
  _ = catch_words(edit round, "most ridiculous trousers seemed steak")
  expect round.hearts == 3 and round.licenses == 1
  _ = catch_words(edit round, "fake")
  expect round.outcome() is :won and round.line.points() == 232
}

test "a toss replaces the top row's word only if no word in the air keeps the stars" {
  (in_air, is_replaced) = each(("walrus", true), ("llama", false), ("bubbly", false))
  var round = start_poem("A keeper")
  _ = catch_words(edit round, "so she tickled the walrus")
  round.sky = Sky.new()
  round.sky.release(word_for(round.line, in_air), edit round.rng)
  _ = round.sky.fall()
  round.sky.release(word_for(round.line, "with"), edit round.rng)

  round.toss()
  [lower, upper] = round.sky.words() else panic("there should be two words")
  expect lower.spelling() == in_air and (upper.spelling() != "with") == is_replaced
  expect player.keeps_stars(round.line, upper) == is_replaced
}

// Catches each of these words in turn, and tosses it at once.
fn toss_each(edit round: Round, words: [Word]) {
  for word in words {
    _ = catch_words(edit round, word.spelling())
    round.toss()
    expect round.event == :tossed(word)
  }
}

test "a tossed word isn't dropped again, whether it would help or be a hazard" {
  var round = start_poem("A keeper")
  _ = catch_words(edit round, "so she tickled the llama")
  count = each(1, 2)
  for _ in 0..count { round.toss() }
  dropped = player.watch(edit round, 3000)
  expect not dropped.has(word_for(round.line, "llama"))
    and dropped.has(word_for(round.line, "keeper"))
  expect dropped.has(word_for(round.line, "the")) == (count == 1)
}

test "a tossed word that's also earlier in the line stays there" {
  var round = start_poem("A keeper")
  _ = catch_words(edit round, "so the bubbles adopted the")
  round.toss()
  expect round.line.written() == "So the bubbles adopted!"
  expect not player.watch(edit round, 500).has(word_for(round.line, "the"))
}

test "a tossed word that alone keeps the stars falls one copy at a time, until it's caught" {
  var round = start_poem("A keeper")
  she = word_for(round.line, "she")
  _ = catch_words(edit round, "so she")
  round.sky = Sky.new()
  round.toss()
  for _ in 0..300 {
    expect round.sky.words().count(word => word == she) == 1 and round.line.stars_in_reach() == 3
    play_row(edit round, :dodge)
  }

  _ = catch_words(edit round, "she")
  expect not player.watch(edit round, 500).has(she)
}

test "a tossed word doesn't come back while any other keeps the stars" {
  var round = start_poem("A keeper")
  _ = catch_words(edit round, "so she tickled the")
  keeping = round.line.puzzle.words.filter(word => player.keeps_stars(round.line, word))
  toss_each(edit round, keeping[1..])
  dropped = player.watch(edit round, 500)
  expect Set.of(dropped.filter(word => keeping.has(word))) == Set.of(keeping[..1])
}

test "with all the words tossed that can be, the sky is no emptier, and three stars can be won" {
  var round = start_poem("A keeper")
  _ = catch_words(edit round, "so she tickled the")
  var twin = copy round

  // Those of four beats would finish the line.
  helpful = round.line.puzzle.helpful_words(round.line.position)
  toss_each(edit round, helpful.filter(word => word.stresses.size < 4))
  dropped = player.watch(edit round, 1200)
  expect 100 * dropped.size >= 95 * player.watch(edit twin, 1200).size

  // One word at a time is needed, and it takes 12 rows to fall.
  needed = dropped.filter(word => round.tossed.has(word))
  expect needed.size == 100 and needed.all(word => round.line.keeps_stars(word))
  while round.outcome() is :playing {
    player.play_row_slowly(edit round, (line, word) => line.keeps_stars(word))
  }

  expect referee.stars(round.line.words) == 3 and round.hearts == 3 and round.licenses == 2
}

test "with the whole vocabulary tossed, only the word that's needed falls" {
  var round = start(each(0..poems.all.size), 1)
  round.tossed = Set.of(round.line.puzzle.words)
  while round.outcome() is :playing {
    expect round.sky.words().size == 1
    play_row(edit round, :catch_helpful)
  }

  expect referee.stars(round.line.words) == 3
}

type Step = play(Aim) | toss | wait

test "however it's played, a word that keeps the stars within reach is in the air" (
  number: u8,
  seed: u64,
  crowding: Percent,
  steps: List<Step>,
) {
  set_time_limit(120s)
  var round = start(Size(number), seed, crowding)

  // The referee is slow, so it isn't asked twice about the same words.
  var approved = Set<List<Word>>()
  for _ in 0..sky.rows { round.tick() }
  for step in steps {
    match step {
      :play(aim) => play_row(edit round, aim)
      :toss => round.toss()
      :wait => round.tick()
    }

    if round.outcome() is :won { continue }
    in_air = round.sky.words()
    if in_air.any(word => approved.has(round.line.words + [word])) { continue }
    keeping = in_air.last_where(word => {
      player.is_helpful(round.line, word) and player.keeps_stars(round.line, word)
    }) else panic("no word in the air keeps the stars")

    approved.add(round.line.words + [keeping])
  }
}
