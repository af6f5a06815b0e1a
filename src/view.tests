// The keys and the clock. What's drawn is tested in drawing.tests.
import ./samples { limerick_for }
import ./sitting {
  Scene, Sitting, backspace, ctrl_h, ctrl_z, delete, down, escape, left, right, shows_score,
}

type Cover = nothing | collection | too_small

// One of the game's screens. If the words have begun to fall, there's one in the line. The
// collection is long enough to scroll.
fn covered(scene: Scene, cover: Cover) -> Sitting {
  limericks = List.filled_by(5, points => limerick_for("A keeper", "A gnu!", points))
  var sitting = Sitting(scene, caught: 1, limericks: limericks)
  match cover {
    :nothing => {}
    :collection => _ = sitting.press("c")
    :too_small => sitting.resize((79, 24))
  }

  sitting
}

// What comes of pressing some keys, including what the screen may be hiding.
type Response {
  screen: Text,
  mode: Mode,
  basket: Int,
  rows_fallen: Int,
  tossed: List<Text>,
  has_quit: Bool,
}

fn response(original: Sitting, keys: Str) -> Response {
  var sitting = original.twin()
  screen = sitting.press(keys)
  Response {
    screen,
    mode: sitting.app.mode,
    basket: sitting.round().basket.left(),
    rows_fallen: sitting.app.rows_fallen,
    tossed: sitting.tossed(),
    has_quit: sitting.has_quit(),
  }
}

// The clock

test "words fall on the clock, but not during a pause" {
  var sitting = Sitting(:running)
  _ = sitting.wait(799ms)
  expect sitting.app.rows_fallen == 0
  _ = sitting.wait(1ms)
  expect sitting.app.rows_fallen == 1

  paused = sitting.press(" ")
  expect paused.contains("Paused")
    and sitting.wait(1m) == paused
    and sitting.press(left + down) == paused
}

test "the row after a hurried one gets its full time" {
  var sitting = Sitting(:running)
  _ = sitting.wait(700ms)
  _ = sitting.press(down)
  _ = sitting.wait(700ms)
  expect sitting.app.rows_fallen == 1
}

test "the second poem's words fall sooner" {
  var sitting = Sitting(:title)
  _ = sitting.press("\r\r")
  _ = sitting.finish_round(:catch_helpful)
  _ = sitting.press("\r\r")
  fallen = sitting.app.rows_fallen
  _ = sitting.wait(749ms)
  expect sitting.app.rows_fallen == fallen
  _ = sitting.wait(1ms)
  expect sitting.app.rows_fallen == fallen + 1
}

// Keys

test "the arrows and the letters both steer" {
  var sitting = Sitting(:running)
  start = sitting.round().basket.left()
  _ = sitting.press(left + "a")
  expect sitting.round().basket.left() == start - 8
  _ = sitting.press(right + "dd")
  expect sitting.round().basket.left() == start + 4
}

test "no key changes a game that's paused, or behind the collection" {
  var sitting = Sitting(:running, caught: 1)
  paused = sitting.press(" ")
  _ = sitting.press(each("as" + backspace, "cas \r" + backspace + "c"))
  expect sitting.wait(1m) == paused
}

// A Session can't be resumed, so what happens next is tested in main.tests.
test "Ctrl-Z pauses a running game as Space does, and leaves any other screen as it was" {
  scene = each(Scene.all)
  var sitting = Sitting(scene), twin = Sitting(scene)
  keys = each("", "c", "as")
  expect sitting.press(keys) == twin.press(keys)

  expected = twin.press(if twin.app.mode is :running { " " } else { "" })
  expect sitting.press(ctrl_z) == expected
}

test "the collection pauses the game, and Esc goes back" {
  var sitting = Sitting(:title)
  expect sitting.press("  c").contains("Finish a limerick, and it will be kept here.")
  _ = sitting.wait(1m)
  expect sitting.press(escape).contains("Paused") and sitting.app.rows_fallen == 0
}

// Backspace

test "Backspace tosses a word whether it sends byte 8 or byte 127" {
  var sitting = Sitting.for_poem("A keeper")
  expect shows_score(sitting.catch_words("so she tickled the walrus"), 107)
  var screen = sitting.press(ctrl_h)
  expect screen.contains("Out goes WALrus.") and shows_score(screen, 71)
  expect screen.contains("♥ ♥ ♥   Licenses 2") and sitting.tossed() == ["WALrus"]

  screen = sitting.press(backspace)
  expect screen.contains("Out goes the.") and shows_score(screen, 62)
}

test "byte 8 tosses nothing from an empty line, a pause or the collection, nor do h and Delete" {
  var sitting = Sitting.for_poem("A keeper")
  expect sitting.press(" ") == sitting.press(ctrl_h)

  before = sitting.catch_words("so she")
  for keys in [" {ctrl_h} ", "c{ctrl_h}c ", "h", "H", delete] {
    expect sitting.press(keys) == before and sitting.tossed() == []
  }
}

test "on every screen, Backspace's two bytes do the same, and no other byte tosses a word" {
  (scene, cover) = (each(Scene.all), each(Cover.all))
  sitting = covered(scene, cover)
  keys = List.filled_by(128, byte => "{Char(u8(byte))}")
  tossing = keys.filter(key => not response(sitting, key).tossed.is_empty())
  expect tossing == if scene is :running and cover is :nothing { [ctrl_h, backspace] } else { [] }
  expect response(sitting, ctrl_h) == response(sitting, backspace)
}

// Capitals

test "A and D steer and S hurries, but not during a pause" {
  var sitting = Sitting(:running)
  start = sitting.round().basket.left()
  _ = sitting.press("A")
  expect sitting.round().basket.left() == start - 4
  _ = sitting.press("DD")
  expect sitting.round().basket.left() == start + 4
  _ = sitting.press("S")
  expect sitting.app.rows_fallen == 1

  paused = sitting.press(" ")
  expect sitting.press(each("A", "D", "S")) == paused
}

test "C opens the collection and pauses, and closes it again" {
  var sitting = Sitting(:title)
  expect sitting.press("  C").contains("Your collection")
  expect sitting.press("C").contains("Paused")
}

test "Q quits from every screen" {
  expect response(covered(each(Scene.all), each(Cover.all)), "Q").has_quit
}

test "on every screen, each capital does just what its small letter does" {
  sitting = covered(each(Scene.all), each(Cover.all))
  differing = "abcdefghijklmnopqrstuvwxyz".char_list()
    .map(letter => "{letter}")
    .filter(key => response(sitting, key.upper_ascii()) != response(sitting, key))
  expect differing == []
}

// The terminal's size

test "a terminal that's too small pauses the game" {
  var sitting = Sitting(:running)
  sitting.resize(each((79, 24), (80, 23)))
  expect sitting.screen().contains("at least 80 by 24")
  _ = sitting.wait(1m)
  sitting.resize((80, 24))
  expect sitting.screen().contains("Paused") and sitting.app.rows_fallen == 0
}

test "any keys work at any size, and q quits" (columns: u8, rows: u8, choices: [u8; 12]) {
  var sitting = Sitting(:running)
  sitting.resize((Int(columns), Int(rows)))
  for choice in choices {
    _ = sitting.press([left, right, down, backspace, " ", "c"][choice % 6])
  }

  _ = sitting.press("q")
  expect sitting.has_quit()
}

test "the help fits the smallest terminal" {
  var sitting = Sitting(:title)
  expect sitting.press(each("", " ", "  ", "   ", "c")).contains("q quit")
}
