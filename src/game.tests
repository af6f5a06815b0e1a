import /test/referee
import ./player { Aim, play_row }

fn finish_round(edit game: Game, aim: Aim) {
  while game.round.outcome() is :playing { play_row(edit game.round, aim) }
}

// What a finished line adds to the score.
fn worth(line: Line) -> Int { line.points() + 100 * (referee.stars(line.words) - 1) }

test "a win keeps the score, and brings a faster poem" {
  var game = Game(1)
  expect game.score() == 0 and game.period() == 800ms
  finish_round(edit game, :catch_helpful)
  points = worth(game.round.line)
  game.advance()
  expect game.level == 1 and game.score() == points and game.period() == 750ms
  expect game.round.line.words.is_empty() and game.round.hearts == round.max_hearts
}

test "a lost line scores nothing, and the next game starts from scratch" {
  var game = Game(2)
  finish_round(edit game, :catch_helpful)
  points = game.score()
  game.advance()
  while game.round.line.words.is_empty() { play_row(edit game.round, :catch_helpful) }
  expect game.score() > points

  finish_round(edit game, :catch_harmful)
  expect game.score() == points
  game.advance()
  expect game.level == 0 and game.score() == 0
}

test "each poem begins with three hearts and two licenses, and those left over score nothing" {
  var game = Game(1)
  (hearts, licenses) = each((3, 2), (3, 1), (2, 0))
  while (game.round.hearts, game.round.licenses) != (hearts, licenses) {
    play_row(edit game.round, :catch_excusable)
  }

  finish_round(edit game, :catch_helpful)
  points = worth(game.round.line)
  game.advance()
  expect game.round.hearts == 3 and game.round.licenses == 2 and game.score() == points
}

test "a poem can't be skipped" {
  var game = Game(3)
  first = game.poem
  game.advance()
  expect game.poem == first
}

test "every poem comes up before any is repeated, and the pace levels off" {
  var game = Game(4), seen = Set<Text>()
  for _ in poems.all {
    seen.add(game.poem.lines[0])
    finish_round(edit game, :catch_helpful)
    game.advance()
  }

  expect seen.size == poems.all.size and game.period() == 300ms
}

test "the ending that's suggested keeps the player's words, and has the stars in reach" {
  var game = Game(u64(each(0..20)))
  while game.round.line.words.size < 2 { play_row(edit game.round, :catch_helpful) }
  ending = game.possible_ending()
  expect ending.is_accepted() and ending.words[..2] == game.round.line.words
  expect referee.stars(ending.words) == player.referee_of(ending).most_stars(ending.words[..2])
}

test "more words fall after every third limerick, up to the ninth" {
  var game = Game(6), counts = List<Int>()
  for level in 0..=9 {
    if level % 3 == 0 {
      var round = copy game.round
      counts.push(player.watch(edit round, 1000).size)
    }

    finish_round(edit game, :catch_helpful)
    game.advance()
  }

  for at in 1..4 { expect counts[at] >= counts[at - 1] + 50 }
}

// The first lines of the poems that come up, for a player who wins some and loses others.
fn poems_played(seed: u64, count: Size) -> List<Text> {
  var game = Game(seed), played = List<Text>()
  for at in 0..count {
    played.push(game.poem.lines[0])
    finish_round(edit game, if at % 5 == 2 { :catch_harmful } else { :catch_helpful })
    game.advance()
  }

  played
}

test "the poems are shuffled for each pass through them, and a loss doesn't cut a pass short" {
  count = poems.all.size
  played = poems_played(7, 2 * count)
  expect Set.of(played[..count]).size == count and Set.of(played[count..]).size == count
  expect played[..count] != played[count..] and played[..3] != poems_played(8, 3)
}

test "no poem comes twice running in a sitting, and each run of 18 has them all" {
  played = poems_played(u64(each(0..20)), 55)
  for at in 1..played.size { expect played[at] != played[at - 1] }
  for start in [0, 18, 36] { expect Set.of(played[start..start + 18]).size == 18 }
}

// This draws the poems without playing them, so that it can afford many sittings.
test "each poem comes first, 19th and 20th about as often as any other" {
  var counts = Map<(Int, Text), Int>()
  for seed in 0..1800 {
    var rng = random.new(u64(seed)), deck = List<Poem>(), previous: Poem? = none
    for place in 1..=20 {
      poem = draw(edit deck, previous, edit rng)
      counts.increment((place, poem.lines[0]))
      previous = poem
    }
  }

  for place in [1, 19, 20] {
    for poem in poems.all {
      expect 60 <= (counts.get((place, poem.lines[0])) else 0) <= 140
    }
  }
}

test "a limerick is the poem's four lines, the words that were caught and their points" {
  var game = Game(u64(each(0..5)))
  finish_round(edit game, :catch_helpful)
  limerick = game.limerick()
  caught = game.round.line.words.map(word => word.spelling())
  written = limerick.lines[4].trim_suffix("!").lower_ascii()
  expect limerick.lines[..4] == game.poem.lines[..]
  expect written.words().map(word => Text(if word == "an" { "a" } else { word })) == caught
  expect limerick.points == caught.sum(word => word.size * word.size)
}
