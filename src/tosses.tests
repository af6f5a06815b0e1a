// Tossing words, as a player sees it. round.tests has the cases that need a sky set up by hand.
import /test/layout { basket_row, sky_top_row }
import ./player { Aim }
import ./sitting { Sitting, backspace, filled_columns, shows_line, shows_score }
import ./sky

// Each of these seeds leads to a different sky for the keeper's poem.
const skies: List<u64> = [0, 1000, 2000, 3000, 4000, 5000, 6000, 7000]

const halfway = sky.rows / 2

// Tosses "with" while a second one is halfway down the sky.
fn toss_with_early() -> Sitting {
  var sitting = Sitting.for_poem("A keeper", first_seed: each(skies))
  _ = sitting.catch_words("so she tickled the llama with")
  sitting.wait_for("with", halfway)
  expect shows_score(sitting.press(backspace), 96)
  sitting
}

test "a tossed word stops falling, others like it don't, and the line scores as ever" {
  (tossed, other, before, ending, points) = each(
    ("WALrus", "PENguin", 107, "llama with glue", 128),
    ("LLAma", "KEEPer", 96, "keeper with glue", 139),
  )

  // A plain noun falls only once in some thousands of rows, so the skies are taken together.
  var dropped = List<Text>()
  for first_seed in skies {
    var sitting = Sitting.for_poem("A keeper", first_seed: first_seed)
    _ = sitting.catch_words("so she tickled the")
    expect shows_score(sitting.catch_words(tossed.lower_ascii()), before)
    var screen = sitting.press(backspace)
    expect screen.contains("Out goes {tossed}.") and shows_score(screen, 71)
    expect screen.contains("♥ ♥ ♥   Licenses 2")
    dropped.append(sitting.forecast())

    screen = sitting.catch_words(ending)
    expect screen.contains("{points} points, and a bonus of 200")
    expect shows_score(screen, points + 200)
  }

  expect not dropped.has(tossed) and dropped.has(other)
}

test "three tosses outlast a catch, a pause and the collection, and leave the sky as full" {
  var sitting = Sitting.for_poem("A keeper", first_seed: each(skies))
  _ = sitting.catch_words("so she tickled the walrus")
  screen = sitting.press(backspace.repeat(3))
  expect shows_line(screen, "so she") and shows_score(screen, 13)
  _ = sitting.press(each("", " cc "))
  expect sitting.app.mode is :running and sitting.tossed() == ["WALrus", "the", "TICKled"]

  dropped = sitting.forecast()
  var untossed = Sitting.for_poem("A keeper")
  _ = untossed.catch_words("so she")
  usual = untossed.forecast().size
  expect 95 * usual <= 100 * dropped.size <= 105 * usual
  expect shows_line(sitting.catch_words("buttered"), "so she BUTtered")
  expect not (dropped + sitting.forecast()).any(shown => sitting.tossed().has(shown))
}

test "a copy that's in the air comes down and scores as usual, and the word stays tossed" {
  var sitting = toss_with_early()
  columns = filled_columns(sitting.screen(), sky_top_row + halfway)
  for row in sky_top_row + halfway + 1..basket_row {
    screen = sitting.play_row(:dodge)
    expect filled_columns(screen, row) == columns and screen.lines()[row].contains(" with ")
  }

  screen = sitting.catch_words("with")
  expect screen.contains("with +16") and shows_score(screen, 112)
  expect sitting.tossed() == ["with"] and not sitting.forecast().has("with")
}

test "a copy that's in the air costs as usual if it no longer fits" {
  var sitting = toss_with_early()
  _ = sitting.press(backspace)
  screen = sitting.catch_words("with")
  expect screen.contains(`"with" goes da, not DUM.`) and screen.contains("♥ ♥ ·   Licenses 2")
}

test "a bounce, a miss, and Backspace on an empty line or in a pause toss nothing" {
  var sitting = Sitting.for_poem("A keeper", first_seed: each(skies))
  _ = sitting.press(" ")
  _ = sitting.press(backspace)
  expect sitting.catch_words("so she llama").contains("♥ ♥ ♥   Licenses 1")
  _ = sitting.catch_words("tickled the")
  sitting.wait_for("KEEPer", sky.rows - 1)
  sitting.meet_lowest(false)
  expect shows_line(sitting.press(" " + backspace + " "), "so she TICKled the")

  dropped = sitting.forecast()
  expect sitting.tossed() == [] and ["LLAma", "KEEPer", "the"].all(shown => dropped.has(shown))
}

test "a tossed word falls again in the next poem, after a win or a loss" {
  var sitting = Sitting.for_poem("A keeper", first_seed: each(skies))
  _ = sitting.catch_words("so she tickled the walrus")
  _ = sitting.press(backspace)
  (aim, heading) = each((Aim.catch_helpful, "Limerick 2"), (Aim.catch_harmful, "Limerick 1"))
  _ = sitting.finish_round(aim)
  expect sitting.press("  ").contains(heading) and sitting.tossed() == []
  sitting.wait_for("WALrus", 0)
}
