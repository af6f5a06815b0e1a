// What the game's screens show. Stars are tested in stars.tests, and tosses in tosses.tests.
import extra/tui { Color }
import /test/layout {
  basket_row, first_line_row, floor_row, landing_row, last_line_row, sky_top_row, status_row,
  title_keys_row,
}
import ./board
import ./grammar { PartOfSpeech }
import ./player
import ./poems
import ./sitting { Sitting, backspace, filled_columns, left, place_of, right }

type Stop = Int where 0 <= it <= 15

table expected_color(part: PartOfSpeech) -> Color {
  :noun                                => :numbered(172)
  :verb                                => :numbered(33)
  :adjective                           => :numbered(170)
  :adverb                              => :numbered(37)
  :preposition                         => :numbered(99)
  :article or :pronoun or :conjunction => :usual
}

// The title

test "the title explains licenses, and they're shown by the hearts as they're spent" {
  var sitting = Sitting(:title)
  expect sitting.screen().contains("two poetic licenses")
  var screen = sitting.press("  ")
  for count in [2, 1] {
    expect screen.contains("♥ ♥ ♥   Licenses {count}")
    while sitting.round().licenses == count { screen = sitting.play_row(:catch_excusable) }
    floor = screen.lines()[floor_row].trim()
    expect floor.starts_with("╰") and floor.ends_with("╯") and floor.contains("A license paid.")
  }

  expect screen.contains("♥ ♥ ♥   Licenses 0")
  expect sitting.finish_round(:catch_harmful).contains("· · ·   Licenses 0")
  expect sitting.press(" ").contains("♥ ♥ ♥   Licenses 2")
}

test "the title explains stars, and shows how a story word is marked" {
  var sitting = Sitting(:title)
  screen = sitting.screen()
  expect screen.contains(`earns a star ★, another if "he" or "she" is its first or`)
  expect screen.contains("second word, and another for a story word. Each extra star scores 100.")
  expect sitting.marked_words(0, board.rows) == ["story word"]
}

test "the title says beside Backspace that a tossed word stops falling" {
  var sitting = Sitting(:title)
  rows = sitting.screen().lines().map(row => Text(row.trim()))
  [steering, tossing, exception, _, prompt, help] =
    rows[title_keys_row..] else panic("a row is missing")
  expect steering.contains("run (or a and d)") and steering.ends_with("hurry the words down (or s)")
  expect tossing == "Backspace  toss out your last word, which won't fall again in this poem"
  expect exception == "unless no other word would keep your stars within reach"
  expect prompt == "Press Space to begin." and help.contains("q quit")
}

// Play

test "a poem waits to be read, above its empty beats" {
  var sitting = Sitting(:title)
  expect sitting.screen().contains("Press Space to begin")
  screen = sitting.press(" ")
  expect sitting.poem().lines.all(line => screen.contains(line))
  expect screen.contains("DUM   da   da   DUM   da   da   DUM")
  expect sitting.round().sky.words().all(word => screen.contains(word.shown))
  expect sitting.wait(1m) == screen
}

test "the board is in the middle of the terminal, and the help is on its last row" {
  (columns, rows, lower, further) = each((80, 24, 0, 0), (81, 25, 0, 0), (100, 30, 3, 10))
  var sitting = Sitting.for_poem("A keeper")
  sitting.resize((columns, rows))
  screen = sitting.screen()
  expect place_of(screen, "Limerick 1") == (lower, 7 + further)
  expect place_of(screen, "╭") == (7 + lower, 6 + further)
  expect place_of(screen, `\___/`) == (20 + lower, 35 + further)
  expect screen.lines()[rows - 1].contains("q quit")
}

test "the two rhymes are underlined, without their punctuation, and nothing else is" {
  (opening, rhymes) = each(("A keeper", "zoo shampoo"), ("A wizard", "hat Drat"))
  runs = Sitting.for_poem(opening).runs(0, board.rows)
  expect runs.filter(run => run.style.underline).map(run => run.text).join(" ") == rhymes
}

test "every poem's lines are shown whole, with the last word of the first two underlined" {
  poem = each(poems.all)
  var sitting = Sitting.for_poem(poem.lines[0])
  for at, line in poem.lines {
    row = first_line_row + at
    expect place_of(sitting.screen(), line) == (row, if at < 2 { 9 } else { 11 })

    underlined = sitting.runs(row, row + 1).filter(run => run.style.underline).map(run => run.text)
    ending = line.words().last()?.trim_chars(ascii_set(`.,!"`)) else panic("the line is blank")
    expect underlined == if at < 2 { [ending] } else { [] }
  }
}

test "a falling word has the color of its part of speech" {
  var sitting = Sitting.for_poem("A keeper"), seen = Set<PartOfSpeech>()
  _ = sitting.press(" ")
  while seen.size < PartOfSpeech.all.size {
    sitting.meet_lowest(false)
    drop = sitting.round().sky.drops[0] else continue
    runs = sitting.runs(sky_top_row, sky_top_row + 1)
    drawn = runs.first_where(run => run.text == drop.word.shown)
    expect drawn?.style.color == expected_color(drop.word.kind.part)
    seen.add(drop.word.kind.part)
  }
}

test "the score ends in column 71, and has a comma from 1,000 on" {
  var sitting = Sitting.for_poem("A keeper")
  screen = sitting.catch_words("so she tickled the llama with glue")
  expect place_of(screen, "Score 328") == (status_row, 72 - "Score 328".size)

  while sitting.app.game.score() < 1000 {
    _ = sitting.press("  ")
    _ = sitting.finish_round(:catch_helpful)
  }

  shown = "Score 1,{(sitting.app.game.score() - 1000).zero_pad(3)}"
  expect place_of(sitting.screen(), shown) == (status_row, 72 - "Score 1,234".size)
}

test "a word is caught exactly when it's seen to touch the basket" (seed: u64, stops: [Stop; 30]) {
  var sitting = Sitting(:running, seed: seed)
  for stop in stops {
    if sitting.app.mode is not :running { break }
    before = sitting.press(left.repeat(15) + right.repeat(stop))
    round = copy sitting.round()
    for row, drop in round.sky.drops {
      expect before.lines()[sky_top_row + row].replace("│", "").trim() == (drop?.word.shown else "")
    }

    var words = copy round.line.words, hearts = round.hearts, licenses = round.licenses
    if filled_columns(before, landing_row)
        .any(column => filled_columns(before, basket_row).has(column)) {
      word = round.sky.words()[0]
      if player.is_helpful(round.line, word) {
        words.push(word)
      } else if licenses > 0 and player.is_excusable(round.line, word) {
        licenses -= 1
      } else {
        hearts -= 1
      }
    }

    after = sitting.press("s")
    expect sitting.round().line.words == words and after.lines()[status_row].count("♥") == hearts
    expect after.lines()[status_row].contains("Licenses {licenses}")
    if sitting.app.mode is :running {
      for row in sky_top_row..landing_row {
        expect filled_columns(after, row + 1) == filled_columns(before, row)
      }
    }
  }
}

test "a caught word joins the line, and Backspace tosses it out" {
  var sitting = Sitting(:running, caught: 1)
  screen = sitting.screen()
  word = sitting.round().line.words[0]
  expect screen.contains("Score {word.points()}")
    and screen.lines()[last_line_row].trim().starts_with(word.shown)
  expect sitting.press(backspace).contains("Score 0")
}

// The result

test "a win shows the whole limerick, and leads to the next" {
  var sitting = Sitting(:won)
  screen = sitting.screen()
  expect screen.contains("It scans!") and screen.contains(sitting.round().line.written())
  expect sitting.press(" ").contains("Limerick 2")
}

test "a loss says what went wrong, and leads to a new game" {
  var sitting = Sitting(:lost)
  screen = sitting.screen()
  some(:bounced(word, _, _)) = sitting.round().event else panic("nothing bounced")
  expect screen.contains("You finished 0 limericks") and screen.contains("\"{word.shown}\"")
  expect screen.contains(sitting.app.game.possible_ending().written())
    and sitting.app.unsaved.is_empty()
  expect sitting.press(" ").contains("♥ ♥ ♥")
}

test "where each part of a win is shown" {
  var sitting = Sitting.for_poem("A keeper")
  screen = sitting.catch_words("so she tickled the llama with glue")
  expect place_of(screen, "So she tickled the llama with glue!")?.0 == 6
  expect place_of(screen, "It scans! It rhymes!")?.0 == 9
  expect place_of(screen, "so she TICKled the LLAma with GLUE")?.0 == 11
  expect place_of(screen, "128 points, and a bonus of 200")?.0 == 12
  expect place_of(screen, "★ A finished line") == (14, 16)
  expect place_of(screen, `★ "He" or "she"`) == (15, 16)
  expect place_of(screen, "★ A story word") == (16, 16)
  expect place_of(screen, "Press Space for the next poem.")?.0 == 18
}

test "where each part of a loss is shown" {
  var sitting = Sitting.for_poem("A keeper")
  _ = sitting.press(" ")
  screen = sitting.finish_round(:catch_harmful)
  expect place_of(screen, "The muse has left.")?.0 == 10
  expect place_of(screen, "You finished 0 limericks, for 0 points.")?.0 == 11
  expect place_of(screen, "It might have ended:")?.0 == 14
  expect place_of(screen, "Press Space for a new game.")?.0 == 18
}
