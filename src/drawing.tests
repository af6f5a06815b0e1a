// What the game's screens show. Stars are tested in stars.tests, and tosses in tosses.tests.
import /test/layout {
  basket_row, floor_row, landing_row, last_line_row, sky_top_row, status_row, title_keys_row,
}
import ./board
import ./player
import ./sitting { Sitting, backspace, filled_columns, left, right }

type Stop = Int where 0 <= it <= 15

// The title

test "the title explains licenses, and they're shown by the hearts as they're spent" {
  var sitting = Sitting(:title)
  expect sitting.screen().contains("two poetic licenses")
  var screen = sitting.press("  ")
  for count in [2, 1] {
    expect screen.contains("♥ ♥ ♥   Licenses {count}")
    while sitting.round().licenses == count { screen = sitting.play_row(:catch_excusable) }
    floor = screen.lines()[floor_row].trim()
    expect floor.starts_with("╰") and floor.ends_with("╯") and floor.contains("A license paid.")
  }

  expect screen.contains("♥ ♥ ♥   Licenses 0")
  expect sitting.finish_round(:catch_harmful).contains("· · ·   Licenses 0")
  expect sitting.press(" ").contains("♥ ♥ ♥   Licenses 2")
}

test "the title explains stars, and shows how a story word is marked" {
  var sitting = Sitting(:title)
  screen = sitting.screen()
  expect screen.contains(`earns a star ★, another if "he" or "she" is its first or`)
  expect screen.contains("second word, and another for a story word. Each extra star scores 100.")
  expect sitting.marked_words(0, board.rows) == ["story word"]
}

test "the title says beside Backspace that a tossed word stops falling" {
  var sitting = Sitting(:title)
  rows = sitting.screen().lines().map(row => Text(row.trim()))
  [steering, tossing, exception, _, prompt, help] =
    rows[title_keys_row..] else panic("a row is missing")
  expect steering.contains("run (or a and d)") and steering.ends_with("hurry the words down (or s)")
  expect tossing == "Backspace  toss out your last word, which won't fall again in this poem"
  expect exception == "unless no other word would keep your stars within reach"
  expect prompt == "Press Space to begin." and help.contains("q quit")
}

// Play

test "a poem waits to be read, above its empty beats" {
  var sitting = Sitting(:title)
  expect sitting.screen().contains("Press Space to begin")
  screen = sitting.press(" ")
  expect sitting.poem().lines.all(line => screen.contains(line))
  expect screen.contains("DUM   da   da   DUM   da   da   DUM")
  expect sitting.round().sky.words().all(word => screen.contains(word.shown))
  expect sitting.wait(1m) == screen
}

test "a word is caught exactly when it's seen to touch the basket" (seed: u64, stops: [Stop; 30]) {
  var sitting = Sitting(:running, seed: seed)
  for stop in stops {
    if sitting.app.mode is not :running { break }
    before = sitting.press(left.repeat(15) + right.repeat(stop))
    round = copy sitting.round()
    for row, drop in round.sky.drops {
      expect before.lines()[sky_top_row + row].replace("│", "").trim() == (drop?.word.shown else "")
    }

    var words = copy round.line.words, hearts = round.hearts, licenses = round.licenses
    if filled_columns(before, landing_row)
        .any(column => filled_columns(before, basket_row).has(column)) {
      word = round.sky.words()[0]
      if player.is_helpful(round.line, word) {
        words.push(word)
      } else if licenses > 0 and player.is_excusable(round.line, word) {
        licenses -= 1
      } else {
        hearts -= 1
      }
    }

    after = sitting.press("s")
    expect sitting.round().line.words == words and after.lines()[status_row].count("♥") == hearts
    expect after.lines()[status_row].contains("Licenses {licenses}")
    if sitting.app.mode is :running {
      for row in sky_top_row..landing_row {
        expect filled_columns(after, row + 1) == filled_columns(before, row)
      }
    }
  }
}

test "a caught word joins the line, and Backspace tosses it out" {
  var sitting = Sitting(:running, caught: 1)
  screen = sitting.screen()
  word = sitting.round().line.words[0]
  expect screen.contains("Score {word.points()}")
    and screen.lines()[last_line_row].trim().starts_with(word.shown)
  expect sitting.press(backspace).contains("Score 0")
}

// The result

test "a win shows the whole limerick, and leads to the next" {
  var sitting = Sitting(:won)
  screen = sitting.screen()
  expect screen.contains("It scans!") and screen.contains(sitting.round().line.written())
  expect sitting.press(" ").contains("Limerick 2")
}

test "a loss says what went wrong, and leads to a new game" {
  var sitting = Sitting(:lost)
  screen = sitting.screen()
  some(:bounced(word, _, _)) = sitting.round().event else panic("nothing bounced")
  expect screen.contains("You finished 0 limericks") and screen.contains("\"{word.shown}\"")
  expect screen.contains(sitting.app.game.possible_ending().written())
    and sitting.app.unsaved.is_empty()
  expect sitting.press(" ").contains("♥ ♥ ♥")
}
