// Stars and story words, as a player sees them during a poem and at its end.
import /test/layout { basket_row, last_line_row, sky_top_row, suggestion_row }
import ./player
import ./poems
import ./sitting { Sitting, backspace, shows_score, stars_in_reach }

fn story_words_in(words: [Word], poem: poems.Poem) -> List<Text> {
  words.filter(word => poem.story.words().has(word.spelling())).map(word => Text(word.shown))
}

// The stars within reach after each of these words.
fn reach_after_each(spellings: Str) -> List<Int> {
  var sitting = Sitting.for_poem("A keeper"), counts = List<Int>()
  for spelling in spellings.words() { counts.push(stars_in_reach(sitting.catch_words(spelling))) }
  counts
}

test "story words are marked in the sky and in the line, and no others are" {
  var sitting = Sitting(:ready), in_sky = 0, in_line = 0
  while in_sky == 0 or in_line == 0 {
    _ = sitting.press(" ")
    while sitting.app.mode is :running {
      (poem, round) = (copy sitting.poem(), copy sitting.round())
      expect sitting.marked_words(sky_top_row, basket_row)
        == story_words_in(round.sky.words().reversed(), poem)
      expect sitting.marked_words(last_line_row, last_line_row + 1)
        == story_words_in(round.line.words, poem)
      in_sky += sitting.marked_words(sky_top_row, basket_row).size
      in_line += sitting.marked_words(last_line_row, last_line_row + 1).size
      _ = sitting.play_row(:catch_helpful)
    }

    _ = sitting.press(" ")
  }
}

test reach_after_each {
  "so she tickled the llama with" => [3, 3, 3, 3, 3, 3]
  "so a penguin adopted a"        => [3, 2, 2, 1, 1]
}

test "a word that puts a star out of reach is a good catch, and tossing it brings the star back" {
  var sitting = Sitting.for_poem("A keeper")
  expect not sitting.catch_words("so she tickled the").contains("out of reach")
  screen = sitting.catch_words("walrus")
  expect screen.contains("so she TICKled the WALrus") and screen.contains("♥ ♥ ♥   Licenses 2")
  expect stars_in_reach(screen) == 2 and screen.contains("WALrus +36. A star is out of reach.")

  var kept = sitting.twin()
  expect not kept.catch_words("with").contains("out of reach")
  expect stars_in_reach(sitting.press(backspace)) == 3
  round = sitting.round()
  expect round.sky.words().any(word => player.keeps_stars(round.line, word))
}

test "a story word bounces like any other, and a loss shows an ending with the stars in reach" {
  var sitting = Sitting.for_poem("A keeper")
  var screen = sitting.catch_words("so she llama")
  expect screen.contains("♥ ♥ ♥   Licenses 1") and stars_in_reach(screen) == 3

  screen = sitting.catch_words("tickled llama")
  expect screen.contains("♥ ♥ ·   Licenses 1") and stars_in_reach(screen) == 3
  expect screen.contains(`"LLAma" goes DUM da, not da DUM.`)

  screen = sitting.finish_round(:catch_harmful)
  expect shows_score(screen, 0) and stars_in_reach(screen) == 3
  ending = screen.lines()[suggestion_row].replace("│", "").trim().trim_suffix("!") + ""
  expect ending.starts_with("So she tickled ")
  expect ending.words().any(word => sitting.poem().story.words().has(word))
}

test "three stars add 200 to the score once the line is finished, and nothing to its points" {
  var sitting = Sitting.for_poem("A keeper")
  expect shows_score(sitting.catch_words("so she tickled the llama with"), 112)
  expect sitting.marked_words(last_line_row, last_line_row + 1) == ["LLAma"]

  screen = sitting.catch_words("glue")
  expect shows_score(screen, 328) and screen.contains("128 points, and a bonus of 200")
  expect screen.contains("★ A finished line") and screen.contains("★ A story word, +100")
  expect screen.contains(`★ "He" or "she" as its first or second word, +100`)
  expect sitting.app.unsaved.map(limerick => limerick.points) == [128]
  next = sitting.press(" ")
  expect shows_score(next, 328) and stars_in_reach(next) == 3
}

test "the result says which stars were earned, and what they add" {
  (spellings, has_hero, has_story, points, score) = each(
    ("so she tickled the walrus with glue", true, false, 139, 239),
    ("so a penguin adopted a gnu", false, false, 113, 113),
    ("so the bubbles collapsed and she flew", false, true, 177, 277),
    ("so she slipped on the soap with a gnu", true, true, 117, 317),
  )

  var sitting = Sitting.for_poem("A keeper")
  screen = sitting.catch_words(spellings)
  expect screen.contains("{points} points, and a bonus of {score - points}")
  expect screen.contains(if has_hero { `★ "He" or "she"` } else { `☆ "He" or "she"` })
  expect screen.contains(if has_story { "★ A story word" } else { "☆ A story word" })
  expect shows_score(screen, score)
}
