// Plays the built program, PROGRAM, on a terminal of its own. It finishes a limerick in one folder
// and looks for it from another. Then it finishes one in an empty collection, and one in a very
// large one. Last, it tries a collection behind each kind of link.
import exec
import file_details
import io
import json
import net
import settings
import system { Setting }
import extra/tui
import /src/collection { Collection, Limerick }
import /src/poems
import ./bot
import ./pty { wait_for }

const folder: Path = "home/.local/share/lastline"
const file: Path = "home/.local/share/lastline/collection.json"
const large_size = 100_000

fn finish_limerick(terminal: net.Conn, edit pane: tui.Pane) {
  _ = wait_for(terminal, edit pane, shown => shown.contains("Press Space to begin"))
  terminal.add("   ".bytes)
  var before = ""
  loop {
    now = wait_for(terminal, edit pane, shown => {
      shown.contains("Limerick 2") or (shown.contains("Paused") and shown != before)
    })

    if now.contains("Limerick 2") { return }
    terminal.add(bot.next_keys(now).bytes)
    before = now
  }
}

fn program() -> exec.Command { settings.program("PROGRAM") else panic("PROGRAM isn't set") }

// Finishes one limerick, looks at the collection and quits. Returns what's then saved.
fn play(expected_size: Size, expected_text: Str) -> Collection {
  pty.run(program(), terminal => {
    var pane = tui.Pane.new(80, 24, 0)
    finish_limerick(terminal, edit pane)
    terminal.add("c".bytes)
    _ = wait_for(terminal, edit pane, shown => {
      shown.contains("No. {expected_size},") and shown.contains(expected_text)
    })

    terminal.add("q".bytes)
  })

  saved = json.decode<Collection>(io.read(file))
  if saved.limericks.size != expected_size { panic("it saved {saved.limericks.size} limericks") }
  saved
}

// Finishes a limerick in one folder, and opens the collection in another.
fn play_in_two_folders(data_home: Setting) {
  io.make_folders("start/first")
  io.make_folders("start/second")
  pty.run(program(), "start/first", data_home, terminal => {
    var pane = tui.Pane.new(80, 24, 0)
    finish_limerick(terminal, edit pane)
    terminal.add("q".bytes)
  })

  pty.run(program(), "start/second", data_home, terminal => {
    var pane = tui.Pane.new(80, 24, 0)
    _ = wait_for(terminal, edit pane, shown => shown.contains("Press Space to begin"))
    terminal.add("c".bytes)
    shown = wait_for(terminal, edit pane, text => text.contains("Your collection"))
    if not shown.contains(": 1 limerick,") {
      panic("with {data_home}, it showed {shown.lines()[0]}")
    }

    terminal.add("q".bytes)
  })

  if not io.exists(file) { panic("with {data_home}, nothing was saved under HOME") }
  if io.walk("start", _ => true).size != 2 {
    panic("with {data_home}, it left files where it started")
  }
}

// Its fourth line is in capitals, so that its poem is found the slow way.
fn three_star_limerick(number: Size) -> Limerick {
  poem = poems.all[number % poems.all.size]
  [first, second, third, fourth] = poem.lines
  ending = "So she {poem.story.words().list()[..4].join(" ")}!"
  Limerick { lines: [first, second, third, fourth.upper_ascii(), ending], points: 10_000 + number }
}

// The collection's file can't be a link out of its folder, but the folder can be a link.
fn play_through_links() {
  io.make_folders("home/.local/share/elsewhere")
  target: Path = "home/.local/share/elsewhere/collection.json"
  contents = json.encode(Collection { limericks: [three_star_limerick(0)] })
  io.save(target, contents)

  io.remove(file)
  file_details.make_symlink("../elsewhere/collection.json", file)
  options = exec.Start { inherits: false, settings: [exec.any_env("HOME", io.real_path("home"))] }
  refused = exec.run(program(), options, timeout: 20s)
  if refused.status is not :exited(1) or not refused.error.contains("can't read") {
    panic("it didn't refuse a link out of its folder")
  }

  if file_details.link_target(file) != "../elsewhere/collection.json".bytes
      or io.read_text(target) != contents {
    panic("the link or its target changed")
  }

  io.remove_tree(folder)
  file_details.make_symlink("elsewhere", folder)
  saved = play(2, "2 limericks")
  if file_details.link_target(folder) != "elsewhere".bytes
      or json.decode<Collection>(io.read(target)) != saved {
    panic("it didn't save through the folder's link")
  }
}

fn main() {
  io.make_folders("home")
  relative_paths: List<Setting> = ["data", "./data", "../data", "~/.local/share"]
  for data_home in relative_paths {
    play_in_two_folders(data_home)
    io.remove(file)
  }

  _ = play(1, "of 18 poems")
  limericks = List.filled_by(large_size, at => three_star_limerick(at))
  io.save(file, json.encode(Collection { limericks }))
  saved = play(large_size + 1, "18 of 18 poems")
  if saved.limericks[..large_size] != limericks { panic("the collection changed") }

  play_through_links()
}
