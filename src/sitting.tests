// Helpers for the tests that press keys and read the screen, which need no terminal.
import extra/term_ui as ui
import extra/tui { Run }
import /test/layout { best_ending_row, best_summary_row, last_line_row, roof_row, status_row }
import ./app { App }
import ./board
import ./collection { Collection, Limerick }
import ./player { Aim }
import ./poems { Poem }
import ./round { Round }
import ./sky
import ./view

pub const left = "\x1b[D"
pub const right = "\x1b[C"
pub const down = "\x1b[B"
pub const escape = "\x1b"
pub const end = "\x1b[F"
pub const backspace = "\x7f"
pub const ctrl_h = "\x08"  // what Backspace sends on some terminals
pub const delete = "\x1b[3~"
pub const ctrl_z = "\x1a"

// The game, on a make-believe terminal that begins at 80 by 24.
pub type Sitting {
  pub app: App,
  size: (Int, Int) = (80, 24),
  session: ui.Session = ui.Session.new((80, 24)),
}

// Starting one

pub type Scene = title | ready | running | paused | won | lost

// Plays a new game as far as this scene. If that's running or paused, `caught` is how many words
// are in the line.
pub fn Sitting.new(
  scene: Scene,
  caught: Size = 0,
  take limericks: List<Limerick> = [],
  seed: u64 = 1,
) -> Sitting {
  var sitting = Sitting { app: App(seed, Collection { limericks }) }
  _ = sitting.press(match scene {
    :title => ""
    :ready => " "
    :running | :paused | :won | :lost => "  "
  })

  match scene {
    :title | :ready => {}
    :running | :paused => {
      while sitting.round().line.words.size < caught { _ = sitting.play_row(:catch_helpful) }
      if scene is :paused { _ = sitting.press(" ") }
    }
    :won => _ = sitting.finish_round(:catch_helpful)
    :lost => _ = sitting.finish_round(:catch_harmful)
  }

  sitting
}

// A new game that's waiting to start on the poem with this opening.
pub fn Sitting.for_poem(
  opening: Str,
  take limericks: List<Limerick> = [],
  first_seed: u64 = 0,
) -> Sitting {
  var seed = first_seed
  while not App(seed, Collection {}).game.poem.lines[0].starts_with(opening) { seed += 1 }
  Sitting(:ready, limericks: limericks, seed: seed)
}

// A copy of the game as it stands, on a new terminal of the same size.
pub fn Sitting.twin(self) -> Sitting {
  Sitting { app: @app, size: @size, session: ui.Session.new(@size) }
}

// Using the terminal

// Returns the text on the screen after these keys are typed.
pub fn Sitting.press(edit self, keys: Str) -> Text {
  @session.send_keys(keys)
  @session.render((edit provider) => with ui.View = edit provider { view.show(edit @app) }).text()
}

pub fn Sitting.screen(edit self) -> Text { @press("") }

pub fn Sitting.wait(edit self, time: Duration) -> Text {
  @session.advance(time)
  @screen()
}

pub fn Sitting.resize(edit self, size: (Int, Int)) {
  @size = size
  @session.resize(size)
}

// Playing

// Steers by the keys until the next word has landed.
pub fn Sitting.play_row(edit self, aim: Aim) -> Text {
  steps =
    player.moves(@round(), aim).map(direction => if direction is :left { left } else { right })
  @press(steps.join("") + down)
}

pub fn Sitting.finish_round(edit self, aim: Aim) -> Text {
  while @app.mode is :running { _ = @play_row(aim) }
  @screen()
}

// Catches the word that's about to land if it's wanted, and otherwise dodges it.
pub fn Sitting.meet_lowest(edit self, is_wanted: Bool) {
  for direction in player.moves_to(@round(), is_wanted) { @app.steer(direction) }
  @app.tick()
}

// Catches each of these words in turn, and dodges all that fall in between. Returns the screen.
pub fn Sitting.catch_words(edit self, spellings: Str) -> Text {
  if @app.mode is :ready { _ = @press(" ") }
  for spelling in spellings.words() {
    loop {
      is_wanted = @round().sky.drops[sky.rows - 1]?.word.spelling() == spelling
      @meet_lowest(is_wanted)
      if is_wanted { break }
    }
  }

  @screen()
}

// Dodges every word until this one is in this row of the sky.
pub fn Sitting.wait_for(edit self, shown: Str, row: Size) {
  while @round().sky.drops[row]?.word.shown != shown { @meet_lowest(false) }
}

// Loses each poem, until the one with this opening is waiting to start again. None of the others
// may show a best ending.
pub fn Sitting.return_to(edit self, opening: Str) -> Text {
  loop {
    screen = @press(" ")
    if screen.contains(opening) { return screen }
    expect not screen.contains("Your best ending")
    _ = @press(" ")
    while @app.mode is :running {
      for direction in player.moves(@round(), :catch_harmful) { @app.steer(direction) }
      @app.tick()
    }
  }
}

// Looking behind the screen

pub fn Sitting.poem(self) -> read Poem { @app.game.poem }

pub fn Sitting.round(self) -> read Round { @app.game.round }

pub fn Sitting.has_quit(self) -> Bool { @session.has_quit() }

pub fn Sitting.tossed(self) -> List<Text> { @round().tossed.map(word => Text(word.shown)) }

// The words that are dropped in the next 3,000 rows, if they're all dodged. It watches a copy, so
// the game stays where it is.
pub fn Sitting.forecast(self) -> List<Text> {
  var round = copy @round()
  player.watch(edit round, 3000).map(word => Text(word.shown))
}

// Reading the screen

// All that's drawn in these rows of the board, in pieces of one style each.
pub fn Sitting.runs(self, first_row: Size, end_row: Size) -> List<Run> {
  board.draw(@app).runs()[first_row..end_row].flat_map(runs => runs)
}

// The words in these rows of the board that are in reverse video, apart from the empty beats.
pub fn Sitting.marked_words(self, first_row: Size, end_row: Size) -> List<Text> {
  @runs(first_row, end_row)
    .filter(run => run.style.reverse)
    .map(run => Text(run.text))
    .filter(text => text.trim() != "da" and text.trim() != "DUM")
}

// The row and the column where this text first begins.
pub fn place_of(screen: Str, text: Str) -> (Int, Int)? {
  for row, line in screen.lines() {
    if line.cut_text(text) is (before, some(_)) { return (row, before.char_count()) }
  }

  none
}

// Returns the columns, between the sky's walls, that have something in them.
pub fn filled_columns(screen: Str, row: Size) -> List<Int> {
  inside = screen.lines()[row].split_text("│").get(1) else panic("the sky has no walls")
  List.filled_by(inside.size, column => column).filter(column => inside[column] != ' ')
}

pub fn stars_in_reach(screen: Str) -> Int {
  roof = screen.lines()[roof_row]
  expect roof.contains(" within reach ") and roof.count("★") + roof.count("☆") == 3
  roof.count("★")
}

pub fn shows_score(screen: Str, score: Int) -> Bool {
  screen.lines()[status_row].trim().ends_with("Score {score}")
}

pub fn shows_line(screen: Str, words: Str) -> Bool {
  row = screen.lines()[last_line_row]
  row.words().filter(shown => shown != "da" and shown != "DUM").join(" ") == words
}

pub fn shows_best(screen: Str, ending: Str, summary: Str) -> Bool {
  rows = screen.lines()
  rows[best_summary_row].contains("Your best ending: {summary}")
    and rows[best_ending_row].contains(ending)
}
