// lastline
//
// Catch the Last Line: a game of finishing limericks.
import cli
import io
import json
import screen_io { ScreenIo }
import system
import terminal
import extra/term_ui as ui
import ./app { App }
import ./collection { Folder }
import ./view

// There's one way to write a file, and one way to count a limerick as saved.
claim never uses files except [collection.load, collection.save]
claim never uses App.note_saved except [save]

// Run beneath falling words to finish a limerick.
data Options is cli.Cli {}

// How long the program has to finish after a signal such as SIGTERM.
const time_to_stop = 5s

fn save(folder: Folder, edit app: App) {
  // A limerick stops waiting only when the file has it. Otherwise there's a reason to show.
  claim before App.note_saved(_, latest) { last collection.save(_, _) returned latest }
  claim app.unsaved.is_empty() or app.save_problem is not none

  // The file may have been removed or replaced, so it's offered the old limericks too.
  latest = collection.save(folder, app.collection.limericks) catch e {
    reason: Text = match e {
      io.Error(problem) => "{problem.reason}"
      json.Error(_) => "the collection's file is damaged"
    }

    return app.note_save_failed(reason)
  }

  app.note_saved(latest)
}

// Each new limerick is saved at once. After a failure the game goes on, and the save is tried again
// with the next limerick and at the end.
fn autosave(folder: Folder, edit app: App) {
  if not app.unsaved.is_empty() and ui.after("save {app.unsaved.size}", 0ms) {
    save(folder, edit app)
  }
}

// Takes over the terminal, runs the view until it ends, and then puts the terminal back.
fn run_on_screen(folder: Folder, edit app: App) -> ui.Ending {
  (ending, received) = terminal.full_screen(time_to_stop, screen => with ScreenIo = screen.io() {
    ui.run(
      edit app,
      ui.Options { uses_mouse: false },
      (edit draft, edit provider) => with ui.View = edit provider {
        view.show(edit draft)
        autosave(folder, edit draft)
      },
    )
  })

  // If a signal stopped the program, it exits by that signal once main has returned.
  if received is some(signal) { Signals.exit_with_signal(signal) }
  ending
}

// Returns the exit code.
fn play(folder: Folder, edit app: App) -> u8 {
  // App's claims are about its methods, so they wouldn't notice a new App in place of this one.
  claim never uses App.new

  ending = run_on_screen(folder, edit app) catch e {
    return io.report(1, "lastline: can't use the terminal: {e}")
  }

  match ending {
    :quit => 0
    :interrupted => 130  // as a shell reports Ctrl-C
  }
}

fn main() -> u8 {
  _ = cli.read<Options>("lastline") catch e { return cli.report(e) }
  folder = collection.folder() catch e { return io.report(2, "lastline: {e}") }
  saved = collection.load(folder) catch e {
    return io.report(1, "lastline: can't read {collection.file_in(folder).display()}: {e}")
  }

  var app = App(Random.bytes(8).load_le64(0), saved)
  exit_code = play(folder, edit app)
  if not app.unsaved.is_empty() { save(folder, edit app) }
  problem = app.save_problem else return exit_code

  for limerick in app.unsaved { Console.print("{limerick.lines.join("\n")}\n") }
  io.report(1, "lastline: the limericks above couldn't be saved: {system.unquoted_line(problem)}")
}
