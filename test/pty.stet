// Runs a program on a terminal of its own, of 80 by 24, for the scripts.
import exec
import io
import net
import system { Setting }
import tasks
import extra/tui

// The program starts in `folder`, and its HOME is the script's ./home. `use` has to make it end,
// and with no error.
pub fn run<E>(
  program: exec.Command,
  folder: Path = ".",
  data_home: Setting = "",
  use: fn(net.Conn) fails E,
) {
  options = exec.Start {
    folder,
    input: :terminal,
    output: :terminal,
    error: :terminal,
    rows: 24,
    columns: 80,
    input_permit: exec.any_input(),
    inherits: false,
    settings: [
      exec.any_env("HOME", io.real_path("home")),
      exec.EnvVar { name: "XDG_DATA_HOME", value: data_home },
      exec.EnvVar { name: "TERM", value: "xterm" },
    ],
  }

  :started(child) = exec.start(program, options) else panic("it didn't start")
  terminal = Exec.stream(child, :input) else panic("it has no terminal")
  use(terminal)

  // Read to the end, since it can't end while the terminal's buffer is full.
  while tasks.limit_waits(10s, () => terminal.next()) is not none {}
  if not exec.wait_for_end(child) is :exited(0) { panic("it didn't end cleanly") }
}

// Plays the program's output on `pane`, which is a terminal emulator, until a whole frame passes
// the test.
pub fn wait_for(terminal: net.Conn, edit pane: tui.Pane, is_wanted: fn(Str) -> Bool) -> Text {
  loop {
    shown = pane.frame(0).text()
    if not pane.is_updating() and is_wanted(shown) { return shown }
    output = tasks.limit_waits(20s, () => terminal.next()) catch _ { none }
    _ = pane.push(output else panic("it stopped at {shown}"))
  }
}
