import /test/referee
import ./game { first_crowding }
import ./player
import ./poems
import ./round { Round }
import ./samples { empty_line }
import ./sky

test "the sources' odds add up to 100" { expect source_by_roll.size == 100 }

test "the five linking verbs get half as much between them as each other kind of verb gets" {
  line = empty_line(poems.all[0])
  verbs = line.puzzle.words.filter(word => word.kind.part is :verb and not word.is_story)
  var rng = random.new(1), linking = 0
  for _ in 0..1000 {
    word = pick(verbs, line, [], edit rng) else panic("there are no verbs")
    if "became felt looked seemed turned".words().has(word.spelling()) { linking += 1 }
  }

  expect 110 <= linking <= 175
}

test "a near miss is the right kind of word" {
  spellings = near_misses(empty_line(poems.all[0])).map(word => word.spelling())

  // Both are off the beat, but only an adjective can begin a line.
  expect spellings.has("purple") and not spellings.has("tickled")
}

test "every word that isn't tossed still falls, however many others are" {
  line = empty_line(poems.all[0])
  var rng = random.new(1)
  for left in line.puzzle.words.chunks(8) {
    tossed = Set.of(line.puzzle.words.filter(word => not left.has(word)))
    var dropped = Set<Word>()
    for _ in 0..2000 {
      if dropped.size == left.size { break }
      dropped.add(mixed(line, [], tossed, edit rng) else panic("nothing was dropped"))
    }

    expect dropped == Set.of(left)
  }
}

// A hazard is a word that wouldn't fit when it lands.
type Play { words: List<Word>, rows: Int, hazards: Int }

// Plays each poem 20 times under the first poem's sky. The rows include the game's head start.
fn play_all(wants: fn(Line, Word) -> Bool) -> List<Play> {
  var plays = List<Play>()
  for poem in poems.all {
    line = empty_line(poem)
    for _ in 0..20 {
      var round = Round(line, first_crowding, u64(plays.size)), rows = 0, hazards = 0
      while round.outcome() is :playing {
        if round.sky.drops[sky.rows - 1] is some(drop) {
          if not round.line.helps(drop.word) { hazards += 1 }
          for step in player.moves_to(round, wants(round.line, drop.word)) { round.steer(step) }
        }

        round.tick()
        rows += 1
      }

      expect round.hearts == 3 and round.licenses == 2
      plays.push(Play { words: round.line.words, rows, hazards })
    }
  }

  plays
}

fn count_with(plays: [Play], spellings: Str) -> Int {
  plays.count(play => play.words.any(word => spellings.words().has(word.spelling())))
}

test "a player who takes every word that fits gets good lines, and 21 to 25 hazards in 100 rows" {
  plays = play_all((line, word) => line.helps(word))
  best = plays.filter(play => referee.stars(play.words) == 3)
  expect plays.size <= 3 * best.size <= 2 * plays.size
  for lines in [plays, best] {
    expect 10 * count_with(lines, "most quite") <= lines.size
    expect 5 * count_with(lines, "seemed looked turned felt became") <= lines.size
  }

  expect 21 <= 100 * plays.sum(play => play.hazards) / plays.sum(play => play.rows) <= 25
}

test "a player who holds out for three stars gets them, in a median of 40 rows at most" {
  plays = play_all((line, word) => line.keeps_stars(word))
  expect plays.all(play => referee.stars(play.words) == 3)
  expect plays.map(play => play.rows).sorted()[plays.size / 2] <= 40
}

test "every story word falls, where it would keep three stars within reach" {
  start = empty_line(each(poems.all))
  var unseen = start.puzzle.words.filter(word => word.is_story), rng = random.new(1)
  for _ in 0..1000 {
    if unseen.is_empty() { break }
    var line = copy start
    while not line.is_accepted() {
      word = keeping_stars(line, [], Set(), edit rng)
      unseen.retain(each => each != word)
      expect line.add(word) is none
    }
  }

  expect unseen == []
}
