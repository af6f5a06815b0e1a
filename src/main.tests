// These tests run the real main on a simulated machine, where waiting takes no time.
import sockets { FakeSignals }
import system { FakeDisk, FakeEnv, FakeLog, FakeStdin, FakeStdout }
import tasks
import unix { FakeTerminal }
import extra/tui
import server/scenarios {
  HostProcess, main_host, read_file, run_command, start_command, write_file,
}
import /test/bot
import /test/layout { first_line_row, sky_of }
import ./collection { Collection }

const file = "/home/ann/.local/share/lastline/collection.json"

fn at_home(scene: fn()) {
  scenarios.run(main, autostart: false, settings: ["HOME=/home/ann"], scene)
}

fn screen(game: HostProcess) -> Text {
  _ = tasks.sleep(100ms)
  var pane = tui.Pane.new(80, 24, 0)
  _ = pane.push(game.terminal_output().bytes)
  pane.frame(0).text()
}

// Starts the program, and pauses it in its first poem.
fn start_game() -> HostProcess {
  game = start_command("", has_terminal: true)
  expect screen(game).contains("Press Space to begin")
  game.type_text("   ")
  game
}

// Plays until a line is finished, and returns its poem's first line.
fn finish_limerick(game: HostProcess) -> Text {
  first_line = screen(game).lines()[first_line_row].trim() + ""
  loop {
    shown = screen(game)
    if not shown.contains(first_line) { return first_line }
    game.type_text(bot.next_keys(shown))
  }
}

// Starts the poem that's waiting to be read, and finishes it too.
fn finish_next_limerick(game: HostProcess) -> Text {
  game.type_text("  ")
  finish_limerick(game)
}

fn saved_first_lines(path: Str = file) -> List<Text> {
  contents = read_file(path) else return []
  json.decode<Collection>(contents).limericks.map(limerick => limerick.lines[0])
}

test "a finished limerick is saved at once, so a kill doesn't lose it" with scenarios {
  at_home(() => {
    game = start_game()
    first_line = finish_limerick(game)
    game.signal(:kill)
    expect saved_first_lines() == [first_line]
  })
}

test "two games at once both add to the collection" with scenarios {
  at_home(() => {
    games = [start_game(), start_game()]
    first_lines = tasks.map(games, game => finish_limerick(game))
    expect saved_first_lines().sorted() == first_lines.sorted()
  })
}

test "a full path in XDG_DATA_HOME chooses the folder, whatever HOME is" with scenarios {
  home = each("/home/ann", "home", "")
  scenarios.run(main, autostart: false, settings: ["HOME={home}", "XDG_DATA_HOME=/data"], () => {
    first_line = finish_limerick(start_game())
    expect saved_first_lines("/data/lastline/collection.json") == [first_line]
  })
}

// The simulated machine starts every program in /here. test/run.stet starts it in two folders.
fn files_on_disk() -> List<Text> { main_host().edit_disk(disk => disk.files.keys()) }

test "a relative XDG_DATA_HOME counts as not set" with scenarios {
  data_home = each("data", "./data", "../data", "~/.local/share")
  scenarios.run(
    main,
    autostart: false,
    settings: ["HOME=/home/ann", "XDG_DATA_HOME={data_home}"],
    () => {
      first_line = finish_limerick(start_game())
      expect files_on_disk() == [file] and saved_first_lines() == [first_line]
    },
  )
}

test "a collection under a relative path isn't read, moved or changed" with scenarios {
  stray_file = "data/lastline/collection.json"
  limericks = ["One!", "Two!"].map(ending => collection.Limerick {
    lines: ["a", "b", "c", "d", ending],
    points: 9,
  })

  contents = json.encode(Collection { limericks })
  scenarios.run(main, autostart: false, settings: ["HOME=/home/ann", "XDG_DATA_HOME=data"], () => {
    write_file(stray_file, contents)
    game = start_game()
    game.type_text("c")
    expect screen(game).contains("0 limericks")

    game.type_text("c")
    first_line = finish_limerick(game)
    game.type_text("q")
    expect game.wait_for_exit(1s) == 0
    expect read_file(stray_file) == contents and saved_first_lines() == [first_line]
  })
}

test "a relative HOME keeps the game from starting" with scenarios {
  scenarios.run(main, autostart: false, settings: ["HOME=home"], () => {
    result = run_command(each("", "XDG_DATA_HOME=data"))
    expect result.exit_code == 2 and files_on_disk().is_empty()
    expect result.stderr == "lastline: HOME: it isn't a full path, which begins with /\n"
  })
}

test "a save that failed is tried again at the end" with scenarios {
  at_home(() => {
    game = start_game()
    main_host().edit_disk(disk => disk.free_bytes = 0)
    first_line = finish_limerick(game)
    expect saved_first_lines().is_empty()

    main_host().edit_disk(disk => disk.free_bytes = 1 << 20)
    match each(0..4) {
      0 => game.type_text("q")
      1 => game.type_text("\x03")
      2 => game.signal(:term)
      else => game.signal(:hup)
    }

    expect game.wait_for_exit(10s) is not none and saved_first_lines() == [first_line]
  })
}

test "if the file is removed during a game, the next save puts back what it held" with scenarios {
  at_home(() => {
    write_file(file, `{"limericks":[{"lines":["Old","b","c","d","e"],"points":1}]}`)
    game = start_game()
    if each(true, false) { scenarios.remove_file(file) } else { write_file(file, "\{}") }

    first_line = finish_limerick(game)
    expect saved_first_lines() == ["Old", first_line]
    game.type_text("c")
    expect screen(game).contains("2 limericks")
  })
}

test "a limerick that's reworded during a game comes back beside its new form" with scenarios {
  at_home(() => {
    write_file(file, `{"limericks":[{"lines":["Old","b","c","d","e"],"points":1}]}`)
    game = start_game()
    write_file(file, `{"limericks":[{"lines":["Reworded","b","c","d","e"],"points":1}]}`)
    first_line = finish_limerick(game)
    expect saved_first_lines() == ["Reworded", "Old", first_line]
  })
}

test "a saved limerick stays as it is, even if the game wouldn't accept it now" with scenarios {
  old_one = collection.Limerick {
    lines: ["a", "b", "c", "d", "Most ridiculous trousers seemed steak!"],
    points: 241,
  }

  at_home(() => {
    write_file(file, json.encode(Collection { limericks: [old_one] }))
    _ = finish_limerick(start_game())
    saved = json.decode<Collection>(read_file(file) else "").limericks
    expect saved.size == 2 and saved[0] == old_one
  })
}

test "a limerick that can't be saved at all is printed" with scenarios {
  at_home(() => {
    game = start_game()
    main_host().edit_disk(disk => disk.free_bytes = 0)
    first_line = finish_limerick(game)
    game.type_text("q")
    expect game.wait_for_exit(10s) == 1
    expect screen(game).contains(first_line) and screen(game).contains("couldn't be saved")
  })
}

test "it's printed even if a signal ends the game" with scenarios {
  at_home(() => {
    game = start_game()
    main_host().edit_disk(disk => disk.free_bytes = 0)
    first_line = finish_limerick(game)
    game.signal(each(:term, :hup))
    expect game.wait_for_exit(10s) is not none
    expect screen(game).contains(first_line) and screen(game).contains("couldn't be saved")
  })
}

test "a save that failed is shown, and is tried again with the next limerick" with scenarios {
  at_home(() => {
    game = start_game()
    main_host().edit_disk(disk => disk.free_bytes = 0)
    first = finish_limerick(game)
    game.type_text("c")
    expect screen(game).contains("Not saved yet") and screen(game).contains(first)

    main_host().edit_disk(disk => disk.free_bytes = 1 << 20)
    game.type_text("c")
    second = finish_next_limerick(game)
    expect saved_first_lines() == [first, second]
    game.type_text("c")
    expect not screen(game).contains("Not saved yet")
    game.type_text("q")
    expect game.wait_for_exit(10s) == 0
  })
}

test "a file that's damaged during a game is left alone, and each new limerick is printed whole"
    with scenarios {
  at_home(() => {
    game = start_game()
    write_file(file, "shopping list")
    first_lines = [finish_limerick(game), finish_next_limerick(game)]
    game.type_text("q")
    expect game.wait_for_exit(10s) == 1 and read_file(file) == "shopping list"

    shown = screen(game)
    printed = shown.lines().map(line => Text(line.trim()))
    for first_line in first_lines {
      top = printed.find(first_line) else panic("{first_line} wasn't printed")
      expect bot.is_limerick(printed[top..top + 5])
    }
  })
}

test "what's saved is a poem with a last line that the referee accepts" with scenarios {
  set_time_limit(120s)
  at_home(() => {
    game = start_game()
    _ = finish_limerick(game)
    for _ in 0..3 { _ = finish_next_limerick(game) }
    saved = json.decode<Collection>(read_file(file) else "").limericks
    expect saved.size == 4 and saved.all(limerick => bot.is_limerick(limerick.lines))
  })
}

test "a damaged collection is reported, and left alone" with scenarios {
  at_home(() => {
    write_file(file, "shopping list")
    result = run_command("")
    expect result.exit_code == 1
      and result.stderr.contains("can't read")
      and result.stderr.contains(file)
    expect read_file(file) == "shopping list"
  })
}

test "q quits, Ctrl-C isn't a success, and neither saves an unfinished line" with scenarios {
  (key, exit_code) = each(("q", 0), ("Q", 0), ("\x03", 130))
  at_home(() => {
    game = start_game()
    game.type_text(key)
    expect game.wait_for_exit(1s) == exit_code and read_file(file) is none
  })
}

// Presses Ctrl-Z, and then does as `fg` would.
fn suspend_and_return(game: HostProcess) -> Text {
  game.type_text("\x1a")
  expect not screen(game).contains("quit")
  game.signal(:cont)
  screen(game)
}

test "after Ctrl-Z and fg, no word moves until Space" with scenarios {
  at_home(() => {
    game = start_game()
    game.type_text(" ")
    before = sky_of(screen(game))
    expect suspend_and_return(game).contains("Paused")
    _ = tasks.sleep(1m)
    expect sky_of(screen(game)) == before

    game.type_text(" ")
    _ = tasks.sleep(1s)
    expect sky_of(screen(game)) != before
  })
}

test "any other screen comes back from Ctrl-Z as it was" with scenarios {
  (keys, text) = each(
    ("", "Press Space to begin"),
    (" ", "Read the poem"),
    ("   ", "Paused"),
    ("  c", "Your collection"),
  )

  at_home(() => {
    game = start_command("", has_terminal: true)
    _ = screen(game)
    game.type_text(keys)
    before = screen(game)
    expect before.contains(text) and suspend_and_return(game) == before
  })
}

test "--help prints the usage, a wrong argument is refused, and neither makes a file"
    with scenarios {
  at_home(() => {
    help = run_command("--help")
    expect help.exit_code == 0
      and help.stdout.contains("Run beneath falling words to finish a limerick.")
    unknown = run_command("--fast")
    expect unknown.exit_code == 2 and unknown.stderr.contains("--fast")
    expect run_command("x").exit_code == 2 and files_on_disk().is_empty()
  })
}

test "it says so if there's no home to keep the collection in" with scenarios {
  scenarios.run(main, autostart: false, settings: ["HOME="], () => {
    result = run_command("")
    expect result.exit_code == 2 and result.stderr.contains("HOME")
  })
}

test "it says so if there's no terminal" with scenarios {
  at_home(() => {
    result = run_command("")
    expect result.exit_code == 1 and result.stderr.contains("can't use the terminal")
  })
}

test "the terminal is put back after q or SIGTERM"
    with Env = FakeEnv { vars: Map.of_pairs([("HOME", "/home/ann")]), arguments: [] },
      Fs, Disk, FileInfo, FileControl = FakeDisk.new(),
      Log = FakeLog.new(),
      Signals = FakeSignals.new(),
      Stdin = FakeStdin { input: [], stays_open: true },
      Stdout, Console = FakeStdout.new(),
      Terminal = FakeTerminal.new() {
  run_as_written()  // If the key or the signal were lost, the program would rightly keep running.
  is_signal = each(true, false)
  if is_signal { Signals.after(1s, :term) } else { Stdin.after(1s, "q") }
  _ = main()
  expect Terminal.mode is :normal and (Signals.exit_signal == :term) == is_signal
}

test "the next run shows the collection" with scenarios {
  at_home(() => {
    first = start_game()
    first_line = finish_limerick(first)
    first.type_text("q")
    expect first.wait_for_exit(1s) == 0

    second = start_game()
    second.type_text("c")
    expect screen(second).contains("1 limerick") and screen(second).contains(first_line)
  })
}
