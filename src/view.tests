import unicode
import /test/layout {
  basket_row, best_ending_row, best_summary_row, floor_row, landing_row, last_line_row, sky_top_row,
  status_row, suggestion_row, title_keys_row,
}
import ./collection { Collection }
import ./player { Aim }
import ./poems
import ./samples { limerick_for }
import ./sitting {
  Scene, Sitting, backspace, ctrl_h, ctrl_z, delete, down, end, escape, filled_columns, left, right,
  shows_best, shows_line, shows_score, stars_in_reach,
}
import ./sky
import ./words { Word }

fn story_words_in(words: [Word], poem: poems.Poem) -> List<Text> {
  words.filter(word => poem.story.words().has(word.spelling())).map(word => Text(word.shown))
}

test "story words are marked in the sky and in the line, and no others are" {
  var sitting = Sitting(:ready), in_sky = 0, in_line = 0
  while in_sky == 0 or in_line == 0 {
    _ = sitting.press(" ")
    while sitting.app.mode is :running {
      (poem, round) = (copy sitting.poem(), copy sitting.round())
      expect sitting.marked_words(sky_top_row, basket_row)
        == story_words_in(round.sky.words().reversed(), poem)
      expect sitting.marked_words(last_line_row, last_line_row + 1)
        == story_words_in(round.line.words, poem)
      in_sky += sitting.marked_words(sky_top_row, basket_row).size
      in_line += sitting.marked_words(last_line_row, last_line_row + 1).size
      _ = sitting.play_row(:catch_helpful)
    }

    _ = sitting.press(" ")
  }
}

test "a poem waits to be read, above its empty beats" {
  var sitting = Sitting(:title)
  expect sitting.screen().contains("Press Space to begin")
  screen = sitting.press(" ")
  expect sitting.poem().lines.all(line => screen.contains(line))
  expect screen.contains("DUM   da   da   DUM   da   da   DUM")
  expect sitting.round().sky.words().all(word => screen.contains(word.shown))
  expect sitting.wait(1m) == screen
}

test "words fall on the clock, but not during a pause" {
  var sitting = Sitting(:running)
  _ = sitting.wait(799ms)
  expect sitting.app.rows_fallen == 0
  _ = sitting.wait(1ms)
  expect sitting.app.rows_fallen == 1

  paused = sitting.press(" ")
  expect paused.contains("Paused")
    and sitting.wait(1m) == paused
    and sitting.press(left + down) == paused
}

test "the row after a hurried one gets its full time" {
  var sitting = Sitting(:running)
  _ = sitting.wait(700ms)
  _ = sitting.press(down)
  _ = sitting.wait(700ms)
  expect sitting.app.rows_fallen == 1
}

test "the arrows and the letters both steer" {
  var sitting = Sitting(:running)
  start = sitting.round().basket.left()
  _ = sitting.press(left + "a")
  expect sitting.round().basket.left() == start - 8
  _ = sitting.press(right + "dd")
  expect sitting.round().basket.left() == start + 4
}

test "a caught word joins the line, and Backspace tosses it out" {
  var sitting = Sitting(:running, caught: 1)
  screen = sitting.screen()
  word = sitting.round().line.words[0]
  expect screen.contains("Score {word.points()}")
    and screen.lines()[last_line_row].trim().starts_with(word.shown)
  expect sitting.press(backspace).contains("Score 0")
}

test "a win shows the whole limerick, and leads to the next" {
  var sitting = Sitting(:won)
  screen = sitting.screen()
  expect screen.contains("It scans!") and screen.contains(sitting.round().line.written())
  expect sitting.press(" ").contains("Limerick 2")
}

test "a loss says what went wrong, and leads to a new game" {
  var sitting = Sitting(:lost)
  screen = sitting.screen()
  some(:bounced(word, _, _)) = sitting.round().event else panic("nothing bounced")
  expect screen.contains("You finished 0 limericks") and screen.contains("\"{word.shown}\"")
  expect screen.contains(sitting.app.game.possible_ending().written())
    and sitting.app.unsaved.is_empty()
  expect sitting.press(" ").contains("♥ ♥ ♥")
}

test "the title explains licenses, and they're shown by the hearts as they're spent" {
  var sitting = Sitting(:title)
  expect sitting.screen().contains("two poetic licenses")
  var screen = sitting.press("  ")
  for count in [2, 1] {
    expect screen.contains("♥ ♥ ♥   Licenses {count}")
    while sitting.round().licenses == count { screen = sitting.play_row(:catch_excusable) }
    floor = screen.lines()[floor_row].trim()
    expect floor.starts_with("╰") and floor.ends_with("╯") and floor.contains("A license paid.")
  }

  expect screen.contains("♥ ♥ ♥   Licenses 0")
  expect sitting.finish_round(:catch_harmful).contains("· · ·   Licenses 0")
  expect sitting.press(" ").contains("♥ ♥ ♥   Licenses 2")
}

test "the title explains stars, and shows how a story word is marked" {
  var sitting = Sitting(:title)
  screen = sitting.screen()
  expect screen.contains(`earns a star ★, another if "he" or "she" is its first or`)
  expect screen.contains("second word, and another for a story word. Each extra star scores 100.")
  expect sitting.marked_words(0, board.rows) == ["story word"]
}

test "the title says beside Backspace that a tossed word stops falling" {
  var sitting = Sitting(:title)
  rows = sitting.screen().lines().map(row => Text(row.trim()))
  [steering, tossing, exception, _, prompt, help] =
    rows[title_keys_row..] else panic("a row is missing")
  expect steering.contains("run (or a and d)") and steering.ends_with("hurry the words down (or s)")
  expect tossing == "Backspace  toss out your last word, which won't fall again in this poem"
  expect exception == "unless no other word would keep your stars within reach"
  expect prompt == "Press Space to begin." and help.contains("q quit")
}

test "a terminal that's too small pauses the game" {
  var sitting = Sitting(:running)
  sitting.resize(each((79, 24), (80, 23)))
  expect sitting.screen().contains("at least 80 by 24")
  _ = sitting.wait(1m)
  sitting.resize((80, 24))
  expect sitting.screen().contains("Paused") and sitting.app.rows_fallen == 0
}

test "any keys work at any size, and q quits" (columns: u8, rows: u8, choices: [u8; 12]) {
  var sitting = Sitting(:running)
  sitting.resize((Int(columns), Int(rows)))
  for choice in choices {
    _ = sitting.press([left, right, down, backspace, " ", "c"][choice % 6])
  }

  _ = sitting.press("q")
  expect sitting.has_quit()
}

test "a finished limerick is collected, and the player is told if it isn't saved" {
  var sitting = Sitting(:won)
  expect sitting.screen().contains("It's in your collection")
  expect sitting.app.collection.limericks == [sitting.app.game.limerick()]
  sitting.app.note_save_failed("the disk is full")
  expect sitting.screen().contains("Not saved yet: the disk is full")
}

test "the collection pauses the game, and Esc goes back" {
  var sitting = Sitting(:title)
  expect sitting.press("  c").contains("Finish a limerick, and it will be kept here.")
  _ = sitting.wait(1m)
  expect sitting.press(escape).contains("Paused") and sitting.app.rows_fallen == 0
}

test "the collection shows the newest first, and scrolls to the oldest" {
  limericks = List.filled_by(30, at => Limerick {
    lines: ["a", "b", "c", "d", "Ending {at + 1}!"],
    points: 9,
  })

  var sitting = Sitting(:title, limericks: limericks)
  top = sitting.press("c")
  expect top.contains("30 limericks")
    and top.contains("Ending 30!")
    and not top.contains("Ending 1!")
  expect sitting.press(end).contains("Ending 1!")
  expect sitting.press("c").contains("Press Space to begin")
}

test "the help fits the smallest terminal" {
  var sitting = Sitting(:title)
  expect sitting.press(each("", " ", "  ", "   ", "c")).contains("q quit")
}

type Stop = Int where 0 <= it <= 15

test "a word is caught exactly when it's seen to touch the basket" (seed: u64, stops: [Stop; 30]) {
  var sitting = Sitting(:running, seed: seed)
  for stop in stops {
    if sitting.app.mode is not :running { break }
    before = sitting.press(left.repeat(15) + right.repeat(stop))
    round = copy sitting.round()
    for row, drop in round.sky.drops {
      expect before.lines()[sky_top_row + row].replace("│", "").trim() == (drop?.word.shown else "")
    }

    var words = copy round.line.words, hearts = round.hearts, licenses = round.licenses
    if filled_columns(before, landing_row)
        .any(column => filled_columns(before, basket_row).has(column)) {
      word = round.sky.words()[0]
      if player.is_helpful(round.line, word) {
        words.push(word)
      } else if licenses > 0 and player.is_excusable(round.line, word) {
        licenses -= 1
      } else {
        hearts -= 1
      }
    }

    after = sitting.press("s")
    expect sitting.round().line.words == words and after.lines()[status_row].count("♥") == hearts
    expect after.lines()[status_row].contains("Licenses {licenses}")
    if sitting.app.mode is :running {
      for row in sky_top_row..landing_row {
        expect filled_columns(after, row + 1) == filled_columns(before, row)
      }
    }
  }
}

test "the second poem's words fall sooner" {
  var sitting = Sitting(:title)
  _ = sitting.press("\r\r")
  _ = sitting.finish_round(:catch_helpful)
  _ = sitting.press("\r\r")
  fallen = sitting.app.rows_fallen
  _ = sitting.wait(749ms)
  expect sitting.app.rows_fallen == fallen
  _ = sitting.wait(1ms)
  expect sitting.app.rows_fallen == fallen + 1
}

test "no key changes a game that's paused, or behind the collection" {
  var sitting = Sitting(:running, caught: 1)
  paused = sitting.press(" ")
  _ = sitting.press(each("as" + backspace, "cas \r" + backspace + "c"))
  expect sitting.wait(1m) == paused
}

// A Session can't be resumed, so what happens next is tested in main.tests.
test "Ctrl-Z pauses a running game as Space does, and leaves any other screen as it was" {
  scene = each(Scene.all)
  var sitting = Sitting(scene), twin = Sitting(scene)
  keys = each("", "c", "as")
  expect sitting.press(keys) == twin.press(keys)

  expected = twin.press(if twin.app.mode is :running { " " } else { "" })
  expect sitting.press(ctrl_z) == expected
}

test "three stars add 200 to the score once the line is finished, and nothing to its points" {
  var sitting = Sitting.for_poem("A keeper")
  expect shows_score(sitting.catch_words("so she tickled the llama with"), 112)
  expect sitting.marked_words(last_line_row, last_line_row + 1) == ["LLAma"]

  screen = sitting.catch_words("glue")
  expect shows_score(screen, 328) and screen.contains("128 points, and a bonus of 200")
  expect screen.contains("★ A finished line") and screen.contains("★ A story word, +100")
  expect screen.contains(`★ "He" or "she" as its first or second word, +100`)
  expect sitting.app.unsaved.map(limerick => limerick.points) == [128]
  next = sitting.press(" ")
  expect shows_score(next, 328) and stars_in_reach(next) == 3
}

test "the result says which stars were earned, and what they add" {
  (spellings, has_hero, has_story, points, score) = each(
    ("so she tickled the walrus with glue", true, false, 139, 239),
    ("so a penguin adopted a gnu", false, false, 113, 113),
    ("so the bubbles collapsed and she flew", false, true, 177, 277),
    ("so she slipped on the soap with a gnu", true, true, 117, 317),
  )

  var sitting = Sitting.for_poem("A keeper")
  screen = sitting.catch_words(spellings)
  expect screen.contains("{points} points, and a bonus of {score - points}")
  expect screen.contains(if has_hero { `★ "He" or "she"` } else { `☆ "He" or "she"` })
  expect screen.contains(if has_story { "★ A story word" } else { "☆ A story word" })
  expect shows_score(screen, score)
}

// The stars within reach after each of these words.
fn reach_after_each(spellings: Str) -> List<Int> {
  var sitting = Sitting.for_poem("A keeper"), counts = List<Int>()
  for spelling in spellings.words() { counts.push(stars_in_reach(sitting.catch_words(spelling))) }
  counts
}

test reach_after_each {
  "so she tickled the llama with" => [3, 3, 3, 3, 3, 3]
  "so a penguin adopted a"        => [3, 2, 2, 1, 1]
}

test "a word that puts a star out of reach is a good catch, and tossing it brings the star back" {
  var sitting = Sitting.for_poem("A keeper")
  expect not sitting.catch_words("so she tickled the").contains("out of reach")
  screen = sitting.catch_words("walrus")
  expect screen.contains("so she TICKled the WALrus") and screen.contains("♥ ♥ ♥   Licenses 2")
  expect stars_in_reach(screen) == 2 and screen.contains("WALrus +36. A star is out of reach.")

  var kept = sitting.twin()
  expect not kept.catch_words("with").contains("out of reach")
  expect stars_in_reach(sitting.press(backspace)) == 3
  round = sitting.round()
  expect round.sky.words().any(word => player.is_starry(round.line, word))
}

test "a story word bounces like any other, and a loss shows an ending with the stars in reach" {
  var sitting = Sitting.for_poem("A keeper")
  var screen = sitting.catch_words("so she llama")
  expect screen.contains("♥ ♥ ♥   Licenses 1") and stars_in_reach(screen) == 3

  screen = sitting.catch_words("tickled llama")
  expect screen.contains("♥ ♥ ·   Licenses 1") and stars_in_reach(screen) == 3
  expect screen.contains(`"LLAma" goes DUM da, not da DUM.`)

  screen = sitting.finish_round(:catch_harmful)
  expect shows_score(screen, 0) and stars_in_reach(screen) == 3
  ending = screen.lines()[suggestion_row].replace("│", "").trim().trim_suffix("!") + ""
  expect ending.starts_with("So she tickled ")
  expect ending.words().any(word => sitting.poem().story.words().has(word))
}

fn older_limericks() -> List<Limerick> {
  [
    limerick_for("A keeper", "She politely adopted a gnu!", 132),
    limerick_for("A keeper", "So a penguin adopted a gnu!", 113),
  ]
}

test "the collection shows each limerick's stars beside its points" {
  var stray = limerick_for("A keeper", "So she tickled the llama with glue!", 128)
  stray.lines[0] = "A keeper who slept at the zoo"
  var sitting = Sitting.for_poem("A keeper", older_limericks() + [stray])
  screen = sitting.press("c")
  expect screen.contains("No. 1, 132 points  ★★☆") and screen.contains("No. 2, 113 points  ★☆☆")
  expect screen.contains("No. 3, 128 points  ☆☆☆") and screen.contains("who slept")
}

test "a possessive earns no star in the collection, its count of poems or the best ending" {
  ending = "So she took the owl's chair!"
  var sitting = Sitting.for_poem("A witch", [limerick_for("A witch", ending, 9)])
  expect shows_best(sitting.screen(), ending, "★★☆ 9 points")
  screen = sitting.press("c")
  expect screen.contains("three stars for 0 of 18 poems") and screen.contains("9 points  ★★☆")
}

test "the best ending is shown only before a poem starts, and hides no word" {
  expect not Sitting.for_poem("A keeper").screen().contains("Your best ending")

  var sitting = Sitting.for_poem("A keeper", older_limericks())
  screen = sitting.screen()
  expect shows_best(screen, "She politely adopted a gnu!", "★★☆ 132 points")
  expect sitting.round().sky.drops[best_summary_row - sky_top_row..].all(drop => drop is none)
  expect sitting.press("c").contains("0 of 18")
  expect not sitting.press(each("c ", "c  ")).contains("Your best ending")
}

test "finishing an older line again earns its bonus, and adds no second copy" {
  var sitting = Sitting.for_poem("A keeper", older_limericks())
  expect shows_score(sitting.catch_words("she politely adopted a gnu"), 232)
  expect sitting.app.collection.limericks == older_limericks()
}

test "an ending with more stars becomes the best, though it has fewer points" {
  var sitting = Sitting.for_poem("A keeper", older_limericks())
  _ = sitting.catch_words("so she tickled the llama with glue")
  expect sitting.press("c").contains("1 of 18")
  _ = sitting.press("c")
  expect shows_best(
    sitting.return_to("A keeper"),
    "So she tickled the llama with glue!",
    "★★★ 128 points",
  )
}

test "an ending that a save finds in the file counts too" {
  var sitting = Sitting.for_poem("A keeper", older_limericks())
  reworded = limerick_for("A keeper", "SHE hugged the Llama, too!", 5)
  sitting.app.note_saved(Collection { limericks: [reworded] + older_limericks() })
  expect shows_best(sitting.screen(), "SHE hugged the Llama, too!", "★★★ 5 points")
  expect sitting.press("c").contains("1 of 18")
}

test "a best ending of any length stays between the sky's walls" {
  ending = each("llama ", "\t\n\x1b[31m", "駱駝").repeat(50)
  var sitting = Sitting.for_poem("A keeper", [limerick_for("A keeper", ending, 1 << 56)])
  for row in sitting.screen().lines()[best_summary_row..best_ending_row + 1] {
    expect row.starts_with("      │") and row.trim().ends_with("│")
    expect unicode.display_width(row.trim()) == sky.columns + 2
  }
}

// Each of these seeds leads to a different sky for the keeper's poem.
const skies: List<u64> = [0, 1000, 2000, 3000, 4000, 5000, 6000, 7000]

test "a tossed word stops falling, others like it don't, and the line scores as ever" {
  (tossed, other, before, ending, points) = each(
    ("WALrus", "PENguin", 107, "llama with glue", 128),
    ("LLAma", "KEEPer", 96, "keeper with glue", 139),
  )

  // A plain noun falls only once in some thousands of rows, so the skies are taken together.
  var dropped = List<Text>()
  for first_seed in skies {
    var sitting = Sitting.for_poem("A keeper", first_seed: first_seed)
    _ = sitting.catch_words("so she tickled the")
    expect shows_score(sitting.catch_words(tossed.lower_ascii()), before)
    var screen = sitting.press(backspace)
    expect screen.contains("Out goes {tossed}.") and shows_score(screen, 71)
    expect screen.contains("♥ ♥ ♥   Licenses 2")
    dropped.append(sitting.forecast())

    screen = sitting.catch_words(ending)
    expect screen.contains("{points} points, and a bonus of 200")
    expect shows_score(screen, points + 200)
  }

  expect not dropped.has(tossed) and dropped.has(other)
}

test "three tosses outlast a catch, a pause and the collection, and leave the sky as full" {
  var sitting = Sitting.for_poem("A keeper", first_seed: each(skies))
  _ = sitting.catch_words("so she tickled the walrus")
  screen = sitting.press(backspace.repeat(3))
  expect shows_line(screen, "so she") and shows_score(screen, 13)
  _ = sitting.press(each("", " cc "))
  expect sitting.app.mode is :running and sitting.tossed() == ["WALrus", "the", "TICKled"]

  dropped = sitting.forecast()
  var untossed = Sitting.for_poem("A keeper")
  _ = untossed.catch_words("so she")
  usual = untossed.forecast().size
  expect 95 * usual <= 100 * dropped.size <= 105 * usual
  expect shows_line(sitting.catch_words("buttered"), "so she BUTtered")
  expect not (dropped + sitting.forecast()).any(shown => sitting.tossed().has(shown))
}

const halfway = sky.rows / 2

// Tosses "with" while a second one is halfway down the sky.
fn toss_with_early() -> Sitting {
  var sitting = Sitting.for_poem("A keeper", first_seed: each(skies))
  _ = sitting.catch_words("so she tickled the llama with")
  sitting.wait_for("with", halfway)
  expect shows_score(sitting.press(backspace), 96)
  sitting
}

test "a copy that's in the air comes down and scores as usual, and the word stays tossed" {
  var sitting = toss_with_early()
  columns = filled_columns(sitting.screen(), sky_top_row + halfway)
  for row in sky_top_row + halfway + 1..basket_row {
    screen = sitting.play_row(:dodge)
    expect filled_columns(screen, row) == columns and screen.lines()[row].contains(" with ")
  }

  screen = sitting.catch_words("with")
  expect screen.contains("with +16") and shows_score(screen, 112)
  expect sitting.tossed() == ["with"] and not sitting.forecast().has("with")
}

test "a copy that's in the air costs as usual if it no longer fits" {
  var sitting = toss_with_early()
  _ = sitting.press(backspace)
  screen = sitting.catch_words("with")
  expect screen.contains(`"with" goes da, not DUM.`) and screen.contains("♥ ♥ ·   Licenses 2")
}

test "a bounce, a miss, and Backspace on an empty line or in a pause toss nothing" {
  var sitting = Sitting.for_poem("A keeper", first_seed: each(skies))
  _ = sitting.press(" ")
  _ = sitting.press(backspace)
  expect sitting.catch_words("so she llama").contains("♥ ♥ ♥   Licenses 1")
  _ = sitting.catch_words("tickled the")
  sitting.wait_for("KEEPer", sky.rows - 1)
  sitting.meet_lowest(false)
  expect shows_line(sitting.press(" " + backspace + " "), "so she TICKled the")

  dropped = sitting.forecast()
  expect sitting.tossed() == [] and ["LLAma", "KEEPer", "the"].all(shown => dropped.has(shown))
}

test "a tossed word falls again in the next poem, after a win or a loss" {
  var sitting = Sitting.for_poem("A keeper", first_seed: each(skies))
  _ = sitting.catch_words("so she tickled the walrus")
  _ = sitting.press(backspace)
  (aim, heading) = each((Aim.catch_helpful, "Limerick 2"), (Aim.catch_harmful, "Limerick 1"))
  _ = sitting.finish_round(aim)
  expect sitting.press("  ").contains(heading) and sitting.tossed() == []
  sitting.wait_for("WALrus", 0)
}

test "Backspace tosses a word whether it sends byte 8 or byte 127" {
  var sitting = Sitting.for_poem("A keeper")
  expect shows_score(sitting.catch_words("so she tickled the walrus"), 107)
  var screen = sitting.press(ctrl_h)
  expect screen.contains("Out goes WALrus.") and shows_score(screen, 71)
  expect screen.contains("♥ ♥ ♥   Licenses 2") and sitting.tossed() == ["WALrus"]

  screen = sitting.press(backspace)
  expect screen.contains("Out goes the.") and shows_score(screen, 62)
}

test "byte 8 tosses nothing from an empty line, a pause or the collection, nor do h and Delete" {
  var sitting = Sitting.for_poem("A keeper")
  expect sitting.press(" ") == sitting.press(ctrl_h)

  before = sitting.catch_words("so she")
  for keys in [" {ctrl_h} ", "c{ctrl_h}c ", "h", "H", delete] {
    expect sitting.press(keys) == before and sitting.tossed() == []
  }
}

type Cover = nothing | collection | too_small

// One of the game's screens. If the words have begun to fall, there's one in the line. The
// collection is long enough to scroll.
fn covered(scene: Scene, cover: Cover) -> Sitting {
  limericks = List.filled_by(5, points => limerick_for("A keeper", "A gnu!", points))
  var sitting = Sitting(scene, caught: 1, limericks: limericks)
  match cover {
    :nothing => {}
    :collection => _ = sitting.press("c")
    :too_small => sitting.resize((79, 24))
  }

  sitting
}

// What comes of pressing some keys, including what the screen may be hiding.
type Response {
  screen: Text,
  mode: Mode,
  basket: Int,
  rows_fallen: Int,
  tossed: List<Text>,
  has_quit: Bool,
}

fn response(original: Sitting, keys: Str) -> Response {
  var sitting = original.twin()
  screen = sitting.press(keys)
  Response {
    screen,
    mode: sitting.app.mode,
    basket: sitting.round().basket.left(),
    rows_fallen: sitting.app.rows_fallen,
    tossed: sitting.tossed(),
    has_quit: sitting.has_quit(),
  }
}

test "on every screen, Backspace's two bytes do the same, and no other byte tosses a word" {
  (scene, cover) = (each(Scene.all), each(Cover.all))
  sitting = covered(scene, cover)
  keys = List.filled_by(128, byte => "{Char(u8(byte))}")
  tossing = keys.filter(key => not response(sitting, key).tossed.is_empty())
  expect tossing == if scene is :running and cover is :nothing { [ctrl_h, backspace] } else { [] }
  expect response(sitting, ctrl_h) == response(sitting, backspace)
}

test "A and D steer and S hurries, but not during a pause" {
  var sitting = Sitting(:running)
  start = sitting.round().basket.left()
  _ = sitting.press("A")
  expect sitting.round().basket.left() == start - 4
  _ = sitting.press("DD")
  expect sitting.round().basket.left() == start + 4
  _ = sitting.press("S")
  expect sitting.app.rows_fallen == 1

  paused = sitting.press(" ")
  expect sitting.press(each("A", "D", "S")) == paused
}

test "C opens the collection and pauses, and closes it again" {
  var sitting = Sitting(:title)
  expect sitting.press("  C").contains("Your collection")
  expect sitting.press("C").contains("Paused")
}

test "Q quits from every screen" {
  expect response(covered(each(Scene.all), each(Cover.all)), "Q").has_quit
}

test "on every screen, each capital does just what its small letter does" {
  sitting = covered(each(Scene.all), each(Cover.all))
  differing = "abcdefghijklmnopqrstuvwxyz".char_list()
    .map(letter => "{letter}")
    .filter(key => response(sitting, key.upper_ascii()) != response(sitting, key))
  expect differing == []
}
