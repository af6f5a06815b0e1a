// The collection and the best endings, as a player sees them.
import unicode
import /test/layout { best_ending_row, best_summary_row, sky_top_row }
import ./collection { Collection }
import ./samples { limerick_for }
import ./sitting { Sitting, end, shows_best, shows_score }
import ./sky

fn older_limericks() -> List<Limerick> {
  [
    limerick_for("A keeper", "She politely adopted a gnu!", 132),
    limerick_for("A keeper", "So a penguin adopted a gnu!", 113),
  ]
}

// Collecting

test "a finished limerick is collected, and the player is told if it isn't saved" {
  var sitting = Sitting(:won)
  expect sitting.screen().contains("It's in your collection")
  expect sitting.app.collection.limericks == [sitting.app.game.limerick()]
  sitting.app.note_save_failed("the disk is full")
  expect sitting.screen().contains("Not saved yet: the disk is full")
}

test "finishing an older line again earns its bonus, and adds no second copy" {
  var sitting = Sitting.for_poem("A keeper", older_limericks())
  expect shows_score(sitting.catch_words("she politely adopted a gnu"), 232)
  expect sitting.app.collection.limericks == older_limericks()
}

// The collection's screen

test "the collection shows the newest first, and scrolls to the oldest" {
  limericks = List.filled_by(30, at => Limerick {
    lines: ["a", "b", "c", "d", "Ending {at + 1}!"],
    points: 9,
  })

  var sitting = Sitting(:title, limericks: limericks)
  top = sitting.press("c")
  expect top.contains("30 limericks")
    and top.contains("Ending 30!")
    and not top.contains("Ending 1!")
  expect sitting.press(end).contains("Ending 1!")
  expect sitting.press("c").contains("Press Space to begin")
}

test "the collection shows each limerick's stars beside its points" {
  var stray = limerick_for("A keeper", "So she tickled the llama with glue!", 128)
  stray.lines[0] = "A keeper who slept at the zoo"
  var sitting = Sitting.for_poem("A keeper", older_limericks() + [stray])
  screen = sitting.press("c")
  expect screen.contains("No. 1, 132 points  ★★☆") and screen.contains("No. 2, 113 points  ★☆☆")
  expect screen.contains("No. 3, 128 points  ☆☆☆") and screen.contains("who slept")
}

test "a possessive earns no star in the collection, its count of poems or the best ending" {
  ending = "So she took the owl's chair!"
  var sitting = Sitting.for_poem("A witch", [limerick_for("A witch", ending, 9)])
  expect shows_best(sitting.screen(), ending, "★★☆ 9 points")
  screen = sitting.press("c")
  expect screen.contains("three stars for 0 of 18 poems") and screen.contains("9 points  ★★☆")
}

// Best endings

test "the best ending is shown only before a poem starts, and hides no word" {
  expect not Sitting.for_poem("A keeper").screen().contains("Your best ending")

  var sitting = Sitting.for_poem("A keeper", older_limericks())
  screen = sitting.screen()
  expect shows_best(screen, "She politely adopted a gnu!", "★★☆ 132 points")
  expect sitting.round().sky.drops[best_summary_row - sky_top_row..].all(drop => drop is none)
  expect sitting.press("c").contains("0 of 18")
  expect not sitting.press(each("c ", "c  ")).contains("Your best ending")
}

test "an ending with more stars becomes the best, though it has fewer points" {
  var sitting = Sitting.for_poem("A keeper", older_limericks())
  _ = sitting.catch_words("so she tickled the llama with glue")
  expect sitting.press("c").contains("1 of 18")
  _ = sitting.press("c")
  expect shows_best(
    sitting.return_to("A keeper"),
    "So she tickled the llama with glue!",
    "★★★ 128 points",
  )
}

test "an ending that a save finds in the file counts too" {
  var sitting = Sitting.for_poem("A keeper", older_limericks())
  reworded = limerick_for("A keeper", "SHE hugged the Llama, too!", 5)
  sitting.app.note_saved(Collection { limericks: [reworded] + older_limericks() })
  expect shows_best(sitting.screen(), "SHE hugged the Llama, too!", "★★★ 5 points")
  expect sitting.press("c").contains("1 of 18")
}

test "a best ending of any length stays between the sky's walls" {
  ending = each("llama ", "\t\n\x1b[31m", "駱駝").repeat(50)
  var sitting = Sitting.for_poem("A keeper", [limerick_for("A keeper", ending, 1 << 56)])
  for row in sitting.screen().lines()[best_summary_row..best_ending_row + 1] {
    expect row.starts_with("      │") and row.trim().ends_with("│")
    expect unicode.display_width(row.trim()) == sky.columns + 2
  }
}
