import sim
import system { FakeDisk, FakeEnv }
import tasks
import ./samples { limerick_for }
import ./sitting { Sitting }

with Fs, Disk, FileInfo, FileControl = FakeDisk.new()

fn data_folder() -> Folder { Folder { path: "/data" } }

fn limerick(ending: Str) -> Limerick { Limerick { lines: ["a", "b", "c", "d", ending], points: 7 } }

fn endings() -> List<Text> { load(data_folder()).limericks.map(each => each.lines[4]) }

test "limericks are kept in order, and once each" {
  expect endings().is_empty()
  _ = save(data_folder(), [limerick("one"), limerick("two")])
  expect save(data_folder(), [limerick("one"), limerick("three")]) == load(data_folder())
  expect endings() == ["one", "two", "three"]
}

test "a line that's won again is saved again only if its points differ" {
  old_points = each(5, 128)
  ending = "So she tickled the llama with glue!"
  held = save(data_folder(), [limerick_for("A keeper", ending, old_points)])
  var sitting = Sitting.for_poem("A keeper", held.limericks)
  _ = sitting.catch_words("so she tickled the llama with glue")
  _ = save(data_folder(), sitting.app.collection.limericks)
  expected: List<Size> = if old_points == 5 { [5, 128] } else { [128] }
  expect load(data_folder()).limericks
    == expected.map(points => limerick_for("A keeper", ending, points))
}

test "a file that can't be understood is left alone" {
  contents = each(
    "",
    "shopping list",
    `{"limericks":[{"lines":["a"],"points":1}]}`,
    `{"limericks":[],"newer":1}`,
  )
  io.make_folders("/data")
  io.save("/data/collection.json", contents)
  expect load(data_folder()) fails json.Error { .. }
  expect save(data_folder(), [limerick("one")]) fails json.Error { .. }
  expect io.read_text("/data/collection.json") == contents
}

test "games that save at the same time keep each other's limericks" {
  _ = tasks.map(["one", "two", "three"], ending => save(data_folder(), [limerick(ending)]))
  expect endings().sorted() == ["one", "three", "two"]
}

test "crashes, a failing disk and a power cut lose nothing that was saved" {
  _ = save(data_folder(), [limerick("old")])
  is_saved = simulate(() => sim.with_crashes(() => {
    _ = save(data_folder(), [limerick("new")]) catch _ { return false }
    true
  }))

  Disk.restart(Sim.below(9))
  expect endings() == ["old", "new"] or (not is_saved and endings() == ["old"])
}

type Ending = one | two | three | four

test "adding agrees with a plain list" (held: List<Ending>, finished: List<Ending>) {
  var model = held.map(ending => limerick(ending.name))
  var collection = Collection { limericks: model }
  added = finished.map(ending => limerick(ending.name))
  collection.add(added)
  for each in added { model.push_unique(each) }
  expect collection.limericks == model
}

const settings_to_try: List<Text> = [
  "", "/", "/a", "//a", "/./a", "/../a", "a", "a/b", ".", "././a", "../a", "~", "~/a", " /a",
  "$HOME",
]

test "the folder is under the first of XDG_DATA_HOME and HOME that begins with a slash"
    with Env = FakeEnv.new() {
  (data_home, home) = (each(settings_to_try), each(settings_to_try))
  Env.vars = Map.of_pairs([("XDG_DATA_HOME", data_home), ("HOME", home)])
  if data_home.starts_with("/") {
    expect folder().path.display() == "{data_home}/lastline".replace("/./", "/")
  } else if home.starts_with("/") {
    expect folder().path.display() == "{home}/.local/share/lastline".replace("/./", "/")
  } else {
    expect folder() fails settings.Invalid { .. }
  }
}
