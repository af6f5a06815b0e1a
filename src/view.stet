// What each key does, and the clock that makes the words fall. It chooses which screen to show, and
// board.stet and collection_screen.stet draw them.
import extra/term_ui as ui
import ./app { App, Mode }
import ./board
import ./collection_screen

// This runs again after every key or timer, so change the state only inside a handler.
pub fn show(edit app: App) {
  // Ctrl-Z is passed on, because term_ui suspends the program only if the view doesn't take it.
  ui.intercept_keys(event => {
    if event is :key(:char('z'), :ctrl) { app.pause() }
    false
  })

  ui.with_size((columns, rows) => {
    // The last row is for the help.
    if columns < board.columns or rows <= board.rows {
      ui.text("Make the terminal at least {board.columns} by {board.rows + 1}, or press q to quit.")
      if ui.after("too small", 0ms) { app.pause() }
    } else if app.is_browsing {
      browse(edit app)
    } else {
      play(edit app)
    }

    if is_letter_pressed('q', help: "quit") { ui.quit() }
  })
}

// A small letter, or its capital, which is what Caps Lock sends.
fn is_letter_pressed(letter: Char, help: Str = "") -> Bool {
  ui.is_pressed(:char(letter), help: help) or ui.is_pressed(:char(letter.upper_ascii()))
}

// Backspace sends byte 127 on most terminals, and on others byte 8, which is Ctrl-H.
fn is_backspace_pressed(help: Str) -> Bool {
  ui.is_pressed(:backspace, help: help) or ui.is_pressed(:char('h'), mods: :ctrl)
}

table next_step(mode: Mode) -> Str {
  :title or :ready => "start"
  :running         => "pause"
  :paused          => "resume"
  :round_over      => "go on"
}

fn play(edit app: App) {
  ui.canvas((edit frame) => {
    left = Size.of((frame.columns - board.columns) / 2) else 0
    top = Size.of((frame.rows - board.rows) / 2) else 0
    frame.put_frame(left, top, board.draw(app))
  })

  if app.mode is :running {
    if ui.is_pressed(:left, help: "run") or is_letter_pressed('a') { app.steer(:left) }
    if ui.is_pressed(:right, help: "run") or is_letter_pressed('d') { app.steer(:right) }
    if ui.is_pressed(:down, help: "hurry") or is_letter_pressed('s') { app.tick() }
    if is_backspace_pressed(help: "toss") { app.toss() }

    // Each row has a timer of its own, so the one after a hurried row gets its full time.
    if ui.after("row {app.rows_fallen}", app.game.period()) { app.tick() }
  }

  if ui.is_pressed(:char(' '), help: next_step(app.mode)) or ui.is_pressed(:enter) { app.proceed() }

  // During play, the help has no room for this key.
  help = if app.mode is :running { "" } else { "collection" }
  if is_letter_pressed('c', help: help) { app.open_collection() }
  ui.key_help()
}

fn browse(edit app: App) {
  collection_screen.draw(app)
  if ui.is_pressed(:escape, help: "back") or is_letter_pressed('c') { app.close_collection() }
  ui.key_help()
}
