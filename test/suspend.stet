// Runs the built program, PROGRAM, from a shell, and leaves it by Ctrl-Z while words are falling.
import io
import net
import tasks
import extra/tui
import ./layout { sky_of }
import ./pty { wait_for }

// Types the keys, and returns the first screen that has this text.
fn press(terminal: net.Conn, edit pane: tui.Pane, keys: Str, text: Str) -> Text {
  terminal.add(keys.bytes)
  wait_for(terminal, edit pane, shown => shown.contains(text))
}

fn main() {
  io.make_folders("home")
  program = Env.get("PROGRAM") else panic("PROGRAM isn't set")
  pty.run("sh -i", terminal => {
    var pane = tui.Pane.new(80, 24, 0)
    _ = press(terminal, edit pane, "'{program}'\n", "Press Space to begin")
    _ = press(terminal, edit pane, "  ", "hurry")
    _ = press(terminal, edit pane, "\x1a", "Stopped")
    back = press(terminal, edit pane, "fg; exit\n", "q quit")
    if not back.contains("Paused") { panic("it came back as {back}") }

    // That's long enough for two rows to fall. A look at the collection then brings a fresh frame.
    _ = tasks.sleep(2s)
    _ = press(terminal, edit pane, "c", "Your collection")
    if press(terminal, edit pane, "c", "Paused") != back { panic("the words moved") }

    terminal.add(" ".bytes)
    _ = wait_for(terminal, edit pane, shown => sky_of(shown) != sky_of(back))

    terminal.add("q".bytes)
  })
}
