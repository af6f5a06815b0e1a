// A Session runs the view with no terminal.
import unicode
import ./collection { Collection }
import ./player { Aim }
import ./poems
import ./samples { limerick_for }
import ./sky
import ./words { Word }

const left = "\x1b[D"
const right = "\x1b[C"
const down = "\x1b[B"
const backspace = "\x7f"
const ctrl_h = "\x08"  // what Backspace sends on some terminals
const delete = "\x1b[3~"
const ctrl_z = "\x1a"

type Table { app: App, session: ui.Session }

fn Table.new(seed: u64 = 1) -> Table {
  Table { app: App(seed, Collection {}), session: ui.Session.new((80, 24)) }
}

// Returns the text on the screen after these keys are typed.
fn Table.press(edit self, keys: Str) -> Text {
  @session.send_keys(keys)
  @session.render((edit provider) => with ui.View = edit provider { show(edit @app) }).text()
}

fn Table.wait(edit self, time: Duration) -> Text {
  @session.advance(time)
  @press("")
}

// Steers by the keys until the next word has landed.
fn Table.play_row(edit self, aim: Aim) -> Text {
  steps = player.moves(@app.game.round, aim)
    .map(direction => if direction is :left { left } else { right })
  @press(steps.join("") + down)
}

fn Table.finish_round(edit self, aim: Aim) -> Text {
  while @app.mode is :running { _ = @play_row(aim) }
  @press("")
}

// The words in these rows of the board that are in reverse video, apart from the empty beats.
fn Table.marked_words(self, first_row: Size, end_row: Size) -> List<Text> {
  board.draw(@app)
    .runs()[first_row..end_row]
    .flat_map(runs => runs.filter(run => run.style.reverse).map(run => Text(run.text)))
    .filter(text => text.trim() != "da" and text.trim() != "DUM")
}

fn story_words_in(words: [Word], poem: poems.Poem) -> List<Text> {
  words.filter(word => poem.story.words().has(word.spelling())).map(word => Text(word.shown))
}

test "story words are marked in the sky and in the line, and no others are" {
  var game = Table(), in_sky = 0, in_line = 0
  _ = game.press(" ")
  while in_sky == 0 or in_line == 0 {
    _ = game.press(" ")
    while game.app.mode is :running {
      (poem, round) = (copy game.app.game.poem, copy game.app.game.round)
      expect game.marked_words(8, 20) == story_words_in(round.sky.words().reversed(), poem)
      expect game.marked_words(6, 7) == story_words_in(round.line.words, poem)
      in_sky += game.marked_words(8, 20).size
      in_line += game.marked_words(6, 7).size
      _ = game.play_row(:catch_helpful)
    }

    _ = game.press(" ")
  }
}

test "a poem waits to be read, above its empty beats" {
  var game = Table()
  expect game.press("").contains("Press Space to begin")
  screen = game.press(" ")
  expect game.app.game.poem.lines.all(line => screen.contains(line))
  expect screen.contains("DUM   da   da   DUM   da   da   DUM")
  expect game.app.game.round.sky.words().all(word => screen.contains(word.shown))
  expect game.wait(1m) == screen
}

test "words fall on the clock, but not during a pause" {
  var game = Table()
  _ = game.press("  ")
  _ = game.wait(799ms)
  expect game.app.rows_fallen == 0
  _ = game.wait(1ms)
  expect game.app.rows_fallen == 1

  paused = game.press(" ")
  expect paused.contains("Paused") and game.wait(1m) == paused and game.press(left + down) == paused
}

test "the row after a hurried one gets its full time" {
  var game = Table()
  _ = game.press("  ")
  _ = game.wait(700ms)
  _ = game.press(down)
  _ = game.wait(700ms)
  expect game.app.rows_fallen == 1
}

test "the arrows and the letters both steer" {
  var game = Table()
  _ = game.press("  ")
  start = game.app.game.round.basket.left()
  _ = game.press(left + "a")
  expect game.app.game.round.basket.left() == start - 8
  _ = game.press(right + "dd")
  expect game.app.game.round.basket.left() == start + 4
}

test "a caught word joins the line, and Backspace tosses it out" {
  var game = Table()
  var screen = game.press("  ")
  while game.app.game.round.line.words.is_empty() { screen = game.play_row(:catch_helpful) }
  word = game.app.game.round.line.words[0]
  expect screen.contains("Score {word.points()}")
    and screen.lines()[6].trim().starts_with(word.shown)
  expect game.press(backspace).contains("Score 0")
}

test "a win shows the whole limerick, and leads to the next" {
  var game = Table()
  _ = game.press("  ")
  screen = game.finish_round(:catch_helpful)
  expect screen.contains("It scans!") and screen.contains(game.app.game.round.line.written())
  expect game.press(" ").contains("Limerick 2")
}

test "a loss says what went wrong, and leads to a new game" {
  var game = Table()
  _ = game.press("  ")
  screen = game.finish_round(:catch_harmful)
  some(:bounced(word, _, _)) = game.app.game.round.event else panic("nothing bounced")
  expect screen.contains("You finished 0 limericks") and screen.contains("\"{word.shown}\"")
  expect screen.contains(game.app.game.possible_ending().written()) and game.app.unsaved.is_empty()
  expect game.press(" ").contains("♥ ♥ ♥")
}

test "the title explains licenses, and they're shown by the hearts as they're spent" {
  var game = Table()
  expect game.press("").contains("two poetic licenses")
  var screen = game.press("  ")
  for count in [2, 1] {
    expect screen.contains("♥ ♥ ♥   Licenses {count}")
    while game.app.game.round.licenses == count { screen = game.play_row(:catch_excusable) }
    floor = screen.lines()[21].trim()
    expect floor.starts_with("╰") and floor.ends_with("╯") and floor.contains("A license paid.")
  }

  expect screen.contains("♥ ♥ ♥   Licenses 0")
  expect game.finish_round(:catch_harmful).contains("· · ·   Licenses 0")
  expect game.press(" ").contains("♥ ♥ ♥   Licenses 2")
}

test "the title explains stars, and shows how a story word is marked" {
  var game = Table()
  screen = game.press("")
  expect screen.contains(`earns a star ★, another if "he" or "she" is its first or`)
  expect screen.contains("second word, and another for a story word. Each extra star scores 100.")
  expect game.marked_words(0, board.rows) == ["story word"]
}

test "the title says beside Backspace that a tossed word stops falling" {
  var game = Table()
  rows = game.press("").lines().map(row => Text(row.trim()))
  expect rows[18].contains("run (or a and d)") and rows[18].ends_with("hurry the words down (or s)")
  expect rows[19] == "Backspace  toss out your last word, which won't fall again in this poem"
  expect rows[20] == "unless no other word would keep your stars within reach"
  expect rows[22] == "Press Space to begin." and rows[23].contains("q quit")
}

test "a terminal that's too small pauses the game" {
  var game = Table()
  _ = game.press("  ")
  game.session.resize(each((79, 24), (80, 23)))
  expect game.press("").contains("at least 80 by 24")
  _ = game.wait(1m)
  game.session.resize((80, 24))
  expect game.press("").contains("Paused") and game.app.rows_fallen == 0
}

test "any keys work at any size, and q quits" (columns: u8, rows: u8, choices: [u8; 12]) {
  var game = Table()
  _ = game.press("  ")
  game.session.resize((Int(columns), Int(rows)))
  for choice in choices {
    _ = game.press([left, right, down, backspace, " ", "c"][choice % 6])
  }

  _ = game.press("q")
  expect game.session.has_quit()
}

test "a finished limerick is collected, and the player is told if it isn't saved" {
  var game = Table()
  _ = game.press("  ")
  expect game.finish_round(:catch_helpful).contains("It's in your collection")
  expect game.app.collection.limericks == [game.app.game.limerick()]
  game.app.note_save_failed("the disk is full")
  expect game.press("").contains("Not saved yet: the disk is full")
}

test "the collection pauses the game, and Esc goes back" {
  var game = Table()
  expect game.press("  c").contains("Finish a limerick, and it will be kept here.")
  _ = game.wait(1m)
  expect game.press("\x1b").contains("Paused") and game.app.rows_fallen == 0
}

test "the collection shows the newest first, and scrolls to the oldest" {
  limericks = List.filled_by(30, at => Limerick {
    lines: ["a", "b", "c", "d", "Ending {at + 1}!"],
    points: 9,
  })

  var game = Table { ..Table(), app: App(1, Collection { limericks }) }
  top = game.press("c")
  expect top.contains("30 limericks")
    and top.contains("Ending 30!")
    and not top.contains("Ending 1!")
  expect game.press("\x1b[F").contains("Ending 1!")
  expect game.press("c").contains("Press Space to begin")
}

test "the help fits the smallest terminal" {
  var game = Table()
  expect game.press(each("", " ", "  ", "   ", "c")).contains("q quit")
}

// Returns the columns, between the sky's walls, that have something in them.
fn filled_columns(screen: Str, row: Size) -> List<Int> {
  inside = screen.lines()[row].split_text("│").get(1) else panic("the sky has no walls")
  List.filled_by(inside.size, column => column).filter(column => inside[column] != ' ')
}

type Stop = Int where 0 <= it <= 15

test "a word is caught exactly when it's seen to touch the basket" (seed: u64, stops: [Stop; 30]) {
  var game = Table(seed)
  _ = game.press("  ")
  for stop in stops {
    if game.app.mode is not :running { break }
    before = game.press(left.repeat(15) + right.repeat(stop))
    round = copy game.app.game.round
    for row, drop in round.sky.drops {
      expect before.lines()[8 + row].replace("│", "").trim() == (drop?.word.shown else "")
    }

    var words = copy round.line.words, hearts = round.hearts, licenses = round.licenses
    if filled_columns(before, 19).any(column => filled_columns(before, 20).has(column)) {
      word = round.sky.words()[0]
      if player.is_helpful(round.line, word) {
        words.push(word)
      } else if licenses > 0 and player.is_excusable(round.line, word) {
        licenses -= 1
      } else {
        hearts -= 1
      }
    }

    after = game.press("s")
    expect game.app.game.round.line.words == words and after.lines()[0].count("♥") == hearts
    expect after.lines()[0].contains("Licenses {licenses}")
    if game.app.mode is :running {
      for row in 8..19 {
        expect filled_columns(after, row + 1) == filled_columns(before, row)
      }
    }
  }
}

test "the second poem's words fall sooner" {
  var game = Table()
  _ = game.press("\r\r")
  _ = game.finish_round(:catch_helpful)
  _ = game.press("\r\r")
  fallen = game.app.rows_fallen
  _ = game.wait(749ms)
  expect game.app.rows_fallen == fallen
  _ = game.wait(1ms)
  expect game.app.rows_fallen == fallen + 1
}

test "no key changes a game that's paused, or behind the collection" {
  var game = Table()
  _ = game.press("  ")
  while game.app.game.round.line.words.is_empty() { _ = game.play_row(:catch_helpful) }
  paused = game.press(" ")
  _ = game.press(each("as" + backspace, "cas \r" + backspace + "c"))
  expect game.wait(1m) == paused
}

type Visit = title | ready | running | paused | won | lost

fn Table.visit(edit self, visit: Visit) {
  _ = @press(match visit {
    :title => ""
    :ready => " "
    :running | :won | :lost => "  "
    :paused => "   "
  })

  if visit is :won { _ = @finish_round(:catch_helpful) }
  if visit is :lost { _ = @finish_round(:catch_harmful) }
}

// A Session can't be resumed, so what happens next is tested in main.tests.
test "Ctrl-Z pauses a running game as Space does, and leaves any other screen as it was" {
  var game = Table(), twin = Table()
  visit = each(Visit.all)
  game.visit(visit)
  twin.visit(visit)
  keys = each("", "c", "as")
  expect game.press(keys) == twin.press(keys)

  expected = twin.press(if twin.app.mode is :running { " " } else { "" })
  expect game.press(ctrl_z) == expected
}

// A new game that's waiting to start on the poem with this opening.
fn game_at(opening: Str, take limericks: List<Limerick>, first_seed: u64 = 0) -> Table {
  var seed = first_seed
  while not Table(seed).app.game.poem.lines[0].starts_with(opening) { seed += 1 }
  var game = Table { ..Table(), app: App(seed, Collection { limericks }) }
  _ = game.press(" ")
  game
}

fn keepers_game(take limericks: List<Limerick> = [], first_seed: u64 = 0) -> Table {
  game_at("A keeper", limericks, first_seed)
}

// Catches the word that's about to land if it's wanted, and otherwise dodges it.
fn Table.meet_lowest(edit self, is_wanted: Bool) {
  for direction in player.moves_to(@app.game.round, is_wanted) { @app.steer(direction) }
  @app.tick()
}

// Catches each of these words in turn, and dodges all that fall in between. Returns the screen.
fn Table.catch_words(edit self, spellings: Str) -> Text {
  if @app.mode is :ready { _ = @press(" ") }
  for spelling in spellings.words() {
    loop {
      is_wanted = @app.game.round.sky.drops[sky.rows - 1]?.word.spelling() == spelling
      @meet_lowest(is_wanted)
      if is_wanted { break }
    }
  }

  @press("")
}

fn shows_score(screen: Str, score: Int) -> Bool {
  screen.lines()[0].trim().ends_with("Score {score}")
}

test "three stars add 200 to the score once the line is finished, and nothing to its points" {
  var game = keepers_game()
  expect shows_score(game.catch_words("so she tickled the llama with"), 112)
  expect game.marked_words(6, 7) == ["LLAma"]

  screen = game.catch_words("glue")
  expect shows_score(screen, 328) and screen.contains("128 points, and a bonus of 200")
  expect screen.contains("★ A finished line") and screen.contains("★ A story word, +100")
  expect screen.contains(`★ "He" or "she" as its first or second word, +100`)
  expect game.app.unsaved.map(limerick => limerick.points) == [128]
  next = game.press(" ")
  expect shows_score(next, 328) and stars_in_reach(next) == 3
}

test "the result says which stars were earned, and what they add" {
  (spellings, has_hero, has_story, points, score) = each(
    ("so she tickled the walrus with glue", true, false, 139, 239),
    ("so a penguin adopted a gnu", false, false, 113, 113),
    ("so the bubbles collapsed and she flew", false, true, 177, 277),
    ("so she slipped on the soap with a gnu", true, true, 117, 317),
  )

  var game = keepers_game()
  screen = game.catch_words(spellings)
  expect screen.contains("{points} points, and a bonus of {score - points}")
  expect screen.contains(if has_hero { `★ "He" or "she"` } else { `☆ "He" or "she"` })
  expect screen.contains(if has_story { "★ A story word" } else { "☆ A story word" })
  expect shows_score(screen, score)
}

fn stars_in_reach(screen: Str) -> Int {
  roof = screen.lines()[7]
  expect roof.contains(" within reach ") and roof.count("★") + roof.count("☆") == 3
  roof.count("★")
}

// The stars within reach after each of these words.
fn reach_after_each(spellings: Str) -> List<Int> {
  var game = keepers_game(), counts = List<Int>()
  for spelling in spellings.words() { counts.push(stars_in_reach(game.catch_words(spelling))) }
  counts
}

test reach_after_each {
  "so she tickled the llama with" => [3, 3, 3, 3, 3, 3]
  "so a penguin adopted a"        => [3, 2, 2, 1, 1]
}

test "a word that puts a star out of reach is a good catch, and tossing it brings the star back" {
  var game = keepers_game()
  expect not game.catch_words("so she tickled the").contains("out of reach")
  screen = game.catch_words("walrus")
  expect screen.contains("so she TICKled the WALrus") and screen.contains("♥ ♥ ♥   Licenses 2")
  expect stars_in_reach(screen) == 2 and screen.contains("WALrus +36. A star is out of reach.")

  var kept = Table { ..Table(), app: game.app }
  expect not kept.catch_words("with").contains("out of reach")
  expect stars_in_reach(game.press(backspace)) == 3
  round = game.app.game.round
  expect round.sky.words().any(word => player.is_starry(round.line, word))
}

test "a story word bounces like any other, and a loss shows an ending with the stars in reach" {
  var game = keepers_game()
  var screen = game.catch_words("so she llama")
  expect screen.contains("♥ ♥ ♥   Licenses 1") and stars_in_reach(screen) == 3

  screen = game.catch_words("tickled llama")
  expect screen.contains("♥ ♥ ·   Licenses 1") and stars_in_reach(screen) == 3
  expect screen.contains(`"LLAma" goes DUM da, not da DUM.`)

  screen = game.finish_round(:catch_harmful)
  expect shows_score(screen, 0) and stars_in_reach(screen) == 3
  ending = screen.lines()[15].replace("│", "").trim().trim_suffix("!") + ""
  expect ending.starts_with("So she tickled ")
  expect ending.words().any(word => game.app.game.poem.story.words().has(word))
}

fn keepers_limerick(ending: Str, points: Size) -> Limerick {
  limerick_for("A keeper", ending, points)
}

fn older_limericks() -> List<Limerick> {
  [
    keepers_limerick("She politely adopted a gnu!", 132),
    keepers_limerick("So a penguin adopted a gnu!", 113),
  ]
}

test "the collection shows each limerick's stars beside its points" {
  var stray = keepers_limerick("So she tickled the llama with glue!", 128)
  stray.lines[0] = "A keeper who slept at the zoo"
  var game = keepers_game(older_limericks() + [stray])
  screen = game.press("c")
  expect screen.contains("No. 1, 132 points  ★★☆") and screen.contains("No. 2, 113 points  ★☆☆")
  expect screen.contains("No. 3, 128 points  ☆☆☆") and screen.contains("who slept")
}

fn shows_best(screen: Str, ending: Str, summary: Str) -> Bool {
  screen.lines()[16].contains("Your best ending: {summary}") and screen.lines()[17].contains(ending)
}

test "a possessive earns no star in the collection, its count of poems or the best ending" {
  ending = "So she took the owl's chair!"
  var game = game_at("A witch", [limerick_for("A witch", ending, 9)])
  expect shows_best(game.press(""), ending, "★★☆ 9 points")
  screen = game.press("c")
  expect screen.contains("three stars for 0 of 18 poems") and screen.contains("9 points  ★★☆")
}

// Loses each poem, until the keeper's is waiting to start again.
fn Table.return_to_keeper(edit self) -> Text {
  loop {
    screen = @press(" ")
    if screen.contains("A keeper") { return screen }
    expect not screen.contains("Your best ending")
    _ = @press(" ")
    while @app.mode is :running {
      for direction in player.moves(@app.game.round, :catch_harmful) { @app.steer(direction) }
      @app.tick()
    }
  }
}

test "the best ending is shown only before a poem starts, and hides no word" {
  expect not keepers_game().press("").contains("Your best ending")

  var game = keepers_game(older_limericks())
  screen = game.press("")
  expect shows_best(screen, "She politely adopted a gnu!", "★★☆ 132 points")
  expect game.app.game.round.sky.drops[8..].all(drop => drop is none)
  expect game.press("c").contains("0 of 18")
  expect not game.press(each("c ", "c  ")).contains("Your best ending")
}

test "finishing an older line again earns its bonus, and adds no second copy" {
  var game = keepers_game(older_limericks())
  expect shows_score(game.catch_words("she politely adopted a gnu"), 232)
  expect game.app.collection.limericks == older_limericks()
}

test "an ending with more stars becomes the best, though it has fewer points" {
  var game = keepers_game(older_limericks())
  _ = game.catch_words("so she tickled the llama with glue")
  expect game.press("c").contains("1 of 18")
  _ = game.press("c")
  expect shows_best(
    game.return_to_keeper(),
    "So she tickled the llama with glue!",
    "★★★ 128 points",
  )
}

test "an ending that a save finds in the file counts too" {
  var game = keepers_game(older_limericks())
  reworded = keepers_limerick("SHE hugged the Llama, too!", 5)
  game.app.note_saved(Collection { limericks: [reworded] + older_limericks() })
  expect shows_best(game.press(""), "SHE hugged the Llama, too!", "★★★ 5 points")
  expect game.press("c").contains("1 of 18")
}

test "a best ending of any length stays between the sky's walls" {
  ending = each("llama ", "\t\n\x1b[31m", "駱駝").repeat(50)
  var game = keepers_game([keepers_limerick(ending, 1 << 56)])
  for row in game.press("").lines()[16..18] {
    expect row.starts_with("      │") and row.trim().ends_with("│")
    expect unicode.display_width(row.trim()) == sky.columns + 2
  }
}

// Each of these seeds leads to a different sky for the keeper's poem.
const skies: List<u64> = [0, 1000, 2000, 3000, 4000, 5000, 6000, 7000]

// A new game in the keeper's poem, once these words have been caught.
fn keepers_line(spellings: Str, first_seed: u64) -> Table {
  var game = keepers_game([], first_seed)
  _ = game.catch_words(spellings)
  game
}

// Dodges every word until this one is in this row of the sky.
fn Table.wait_for(edit self, shown: Str, row: Size) {
  while @app.game.round.sky.drops[row]?.word.shown != shown { @meet_lowest(false) }
}

// The words that are dropped in the next 3,000 rows, if they're all dodged. It watches a copy, so
// the game stays where it is.
fn Table.forecast(self) -> List<Text> {
  var round = copy @app.game.round
  player.watch(edit round, 3000).map(word => Text(word.shown))
}

fn Table.tossed(self) -> List<Text> { @app.game.round.tossed.map(word => Text(word.shown)) }

fn shows_line(screen: Str, words: Str) -> Bool {
  screen.lines()[6].words().filter(shown => shown != "da" and shown != "DUM").join(" ") == words
}

test "a tossed word stops falling, others like it don't, and the line scores as ever" {
  (tossed, other, before, ending, points) = each(
    ("WALrus", "PENguin", 107, "llama with glue", 128),
    ("LLAma", "KEEPer", 96, "keeper with glue", 139),
  )

  // A plain noun falls only once in some thousands of rows, so the skies are taken together.
  var dropped = List<Text>()
  for first_seed in skies {
    var game = keepers_line("so she tickled the", first_seed)
    expect shows_score(game.catch_words(tossed.lower_ascii()), before)
    var screen = game.press(backspace)
    expect screen.contains("Out goes {tossed}.") and shows_score(screen, 71)
    expect screen.contains("♥ ♥ ♥   Licenses 2")
    dropped.append(game.forecast())

    screen = game.catch_words(ending)
    expect screen.contains("{points} points, and a bonus of 200")
    expect shows_score(screen, points + 200)
  }

  expect not dropped.has(tossed) and dropped.has(other)
}

test "three tosses outlast a catch, a pause and the collection, and leave the sky as full" {
  var game = keepers_line("so she tickled the walrus", each(skies))
  screen = game.press(backspace.repeat(3))
  expect shows_line(screen, "so she") and shows_score(screen, 13)
  _ = game.press(each("", " cc "))
  expect game.app.mode is :running and game.tossed() == ["WALrus", "the", "TICKled"]

  dropped = game.forecast()
  usual = keepers_line("so she", 0).forecast().size
  expect 95 * usual <= 100 * dropped.size <= 105 * usual
  expect shows_line(game.catch_words("buttered"), "so she BUTtered")
  expect not (dropped + game.forecast()).any(shown => game.tossed().has(shown))
}

// Tosses "with" while a second one is halfway down the sky.
fn toss_with_early() -> Table {
  var game = keepers_line("so she tickled the llama with", each(skies))
  game.wait_for("with", 6)
  expect shows_score(game.press(backspace), 96)
  game
}

test "a copy that's in the air comes down and scores as usual, and the word stays tossed" {
  var game = toss_with_early()
  columns = filled_columns(game.press(""), 14)
  for row in 15..20 {
    screen = game.play_row(:dodge)
    expect filled_columns(screen, row) == columns and screen.lines()[row].contains(" with ")
  }

  screen = game.catch_words("with")
  expect screen.contains("with +16") and shows_score(screen, 112)
  expect game.tossed() == ["with"] and not game.forecast().has("with")
}

test "a copy that's in the air costs as usual if it no longer fits" {
  var game = toss_with_early()
  _ = game.press(backspace)
  screen = game.catch_words("with")
  expect screen.contains(`"with" goes da, not DUM.`) and screen.contains("♥ ♥ ·   Licenses 2")
}

test "a bounce, a miss, and Backspace on an empty line or in a pause toss nothing" {
  var game = keepers_line("", each(skies))
  _ = game.press(backspace)
  expect game.catch_words("so she llama").contains("♥ ♥ ♥   Licenses 1")
  _ = game.catch_words("tickled the")
  game.wait_for("KEEPer", sky.rows - 1)
  game.meet_lowest(false)
  expect shows_line(game.press(" " + backspace + " "), "so she TICKled the")

  dropped = game.forecast()
  expect game.tossed() == [] and ["LLAma", "KEEPer", "the"].all(shown => dropped.has(shown))
}

test "a tossed word falls again in the next poem, after a win or a loss" {
  var game = keepers_line("so she tickled the walrus", each(skies))
  _ = game.press(backspace)
  (aim, heading) = each((Aim.catch_helpful, "Limerick 2"), (Aim.catch_harmful, "Limerick 1"))
  _ = game.finish_round(aim)
  expect game.press("  ").contains(heading) and game.tossed() == []
  game.wait_for("WALrus", 0)
}

test "Backspace tosses a word whether it sends byte 8 or byte 127" {
  var game = keepers_game()
  expect shows_score(game.catch_words("so she tickled the walrus"), 107)
  var screen = game.press(ctrl_h)
  expect screen.contains("Out goes WALrus.") and shows_score(screen, 71)
  expect screen.contains("♥ ♥ ♥   Licenses 2") and game.tossed() == ["WALrus"]

  screen = game.press(backspace)
  expect screen.contains("Out goes the.") and shows_score(screen, 62)
}

test "byte 8 tosses nothing from an empty line, a pause or the collection, nor do h and Delete" {
  var game = keepers_game()
  expect game.press(" ") == game.press(ctrl_h)

  before = game.catch_words("so she")
  for keys in [" {ctrl_h} ", "c{ctrl_h}c ", "h", "H", delete] {
    expect game.press(keys) == before and game.tossed() == []
  }
}

type Cover = nothing | collection | too_small

// One of the game's screens. If the words have begun to fall, there's one in the line. The
// collection is long enough to scroll.
type Scene { app: App, cover: Cover }

fn Scene.new(visit: Visit, cover: Cover) -> Scene {
  limericks = List.filled_by(5, points => keepers_limerick("A gnu!", points))
  var game = Table { ..Table(), app: App(1, Collection { limericks }) }
  game.visit(if visit is :paused { :running } else { visit })
  while game.app.mode is :running and game.app.game.round.line.words.is_empty() {
    _ = game.play_row(:catch_helpful)
  }

  if visit is :paused { _ = game.press(" ") }
  if cover is :collection { _ = game.press("c") }
  Scene { app: game.app, cover }
}

// What comes of pressing some keys, including what the screen may be hiding.
type Response {
  screen: Text,
  mode: Mode,
  basket: Int,
  rows_fallen: Int,
  tossed: List<Text>,
  has_quit: Bool,
}

fn Scene.response_to(self, keys: Str) -> Response {
  columns = if @cover is :too_small { 79 } else { 80 }
  var game = Table { app: @app, session: ui.Session.new((columns, 24)) }
  screen = game.press(keys)
  Response {
    screen,
    mode: game.app.mode,
    basket: game.app.game.round.basket.left(),
    rows_fallen: game.app.rows_fallen,
    tossed: game.tossed(),
    has_quit: game.session.has_quit(),
  }
}

test "on every screen, Backspace's two bytes do the same, and no other byte tosses a word" {
  (visit, cover) = (each(Visit.all), each(Cover.all))
  scene = Scene(visit, cover)
  keys = List.filled_by(128, byte => "{Char(u8(byte))}")
  tossing = keys.filter(key => not scene.response_to(key).tossed.is_empty())
  expect tossing == if visit is :running and cover is :nothing { [ctrl_h, backspace] } else { [] }
  expect scene.response_to(ctrl_h) == scene.response_to(backspace)
}

test "A and D steer and S hurries, but not during a pause" {
  var game = Table()
  _ = game.press("  ")
  start = game.app.game.round.basket.left()
  _ = game.press("A")
  expect game.app.game.round.basket.left() == start - 4
  _ = game.press("DD")
  expect game.app.game.round.basket.left() == start + 4
  _ = game.press("S")
  expect game.app.rows_fallen == 1

  paused = game.press(" ")
  expect game.press(each("A", "D", "S")) == paused
}

test "C opens the collection and pauses, and closes it again" {
  var game = Table()
  expect game.press("  C").contains("Your collection")
  expect game.press("C").contains("Paused")
}

test "Q quits from every screen" {
  expect Scene(each(Visit.all), each(Cover.all)).response_to("Q").has_quit
}

test "on every screen, each capital does just what its small letter does" {
  scene = Scene(each(Visit.all), each(Cover.all))
  differing = "abcdefghijklmnopqrstuvwxyz".char_list()
    .map(letter => "{letter}")
    .filter(key => scene.response_to(key.upper_ascii()) != scene.response_to(key))
  expect differing == []
}
