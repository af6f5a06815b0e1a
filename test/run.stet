// Plays the built program, PROGRAM, on a terminal of its own. It finishes a limerick in a new home
// folder, and then another beside a very large collection.
import exec
import io
import json
import net
import settings
import tasks
import extra/tui
import /src/collection { Collection }
import ./bot

const file: Path = "home/.local/share/lastline/collection.json"
const large_size = 50_000

// Plays the program's output on `pane`, which is a terminal emulator, until a whole frame passes
// the test.
fn wait_for(terminal: net.Conn, edit pane: tui.Pane, is_wanted: fn(Str) -> Bool) -> Text {
  loop {
    shown = pane.frame(0).text()
    if not pane.is_updating() and is_wanted(shown) { return shown }
    output = tasks.limit_waits(20s, () => terminal.next()) catch _ { none }
    _ = pane.push(output else panic("it stopped at {shown}"))
  }
}

fn finish_limerick(terminal: net.Conn, edit pane: tui.Pane) {
  _ = wait_for(terminal, edit pane, shown => shown.contains("Press Space to begin"))
  terminal.add("   ".bytes)
  var before = ""
  loop {
    now = wait_for(terminal, edit pane, shown => {
      shown.contains("Limerick 2") or (shown.contains("Paused") and shown != before)
    })

    if now.contains("Limerick 2") { return }
    terminal.add(bot.next_keys(now).bytes)
    before = now
  }
}

// Finishes one limerick, looks at the collection and quits. Returns what's then saved.
fn play(expected_size: Size) -> Collection {
  program = settings.program("PROGRAM") else panic("PROGRAM isn't set")
  options = exec.Start {
    input: :terminal,
    output: :terminal,
    rows: 24,
    columns: 80,
    input_permit: exec.any_input(),
    inherits: false,
    settings: [
      exec.EnvVar { name: "HOME", value: "home" },
      exec.EnvVar { name: "TERM", value: "xterm" },
    ],
  }

  :started(child) = exec.start(program, options) else panic("it didn't start")
  terminal = Exec.stream(child, :input) else panic("it has no terminal")
  var pane = tui.Pane.new(80, 24, 0)
  finish_limerick(terminal, edit pane)
  terminal.add("c".bytes)
  _ = wait_for(terminal, edit pane, shown => shown.contains("No. {expected_size},"))
  terminal.add("q".bytes)

  // Read to the end, since it can't end while the terminal's buffer is full.
  while tasks.limit_waits(10s, () => terminal.next()) is not none {}
  if not exec.wait_for_end(child) is :exited(0) { panic("it didn't end cleanly") }

  saved = json.decode<Collection>(io.read(file))
  if saved.limericks.size != expected_size { panic("it saved {saved.limericks.size} limericks") }
  saved
}

fn main() {
  io.make_folders("home")
  first = play(1).limericks[0]
  limericks = List.filled_by(large_size, at => collection.Limerick { ..first, points: 10_000 + at })
  io.save(file, json.encode(Collection { limericks }))
  if play(large_size + 1).limericks[..large_size] != limericks { panic("the collection changed") }
}
