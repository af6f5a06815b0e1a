// The finished limericks, and the file that they're saved in.
import io
import json { Json }
import settings

pub data Limerick { lines: [Text; 5], points: Size }

// The oldest comes first.
pub data Collection { limericks: List<Limerick> = [] }

pub Collection is Json { is_saved = true }

pub spec fn Collection.has_all(self, limericks: [Limerick]) -> Bool {
  every limerick in limericks { @limericks.has(limerick) }
}

// A limerick that's already there isn't added again, so a save can safely be repeated.
pub fn Collection.add(edit self, finished: [Limerick]) {
  // Nothing is lost, changed or moved, and nothing else is added.
  claim @limericks.size >= (old @limericks).size
    and @limericks[..(old @limericks).size] == old @limericks
  claim @has_all(finished)
  claim every limerick in @limericks { (old @limericks).has(limerick) or finished.has(limerick) }

  // Nothing is added that's already there.
  claim every at in (old @limericks).size..@limericks.size {
    not @limericks[..at].has(@limericks[at])
  }

  var missing = @lacking(finished)
  for limerick in finished {
    invariant every each in @limericks { not missing.has(each) }
    invariant every each in finished { @limericks.has(each) or missing.has(each) }

    if missing.swap_remove(limerick) { @limericks.push(limerick) }
  }
}

// Those of these limericks that aren't in the collection.
fn Collection.lacking(self, limericks: [Limerick]) -> Set<Limerick> {
  claim every limerick in @limericks { not result.has(limerick) }
  claim every limerick in limericks { @limericks.has(limerick) or result.has(limerick) }

  // A save passes all that the game knows of, and the file has most of that in the same place.
  var found = Set<Limerick>()
  for at, limerick in limericks {
    if @limericks.get(at) != limerick { found.add(limerick) }
  }

  for limerick in @limericks { found.swap_remove(limerick) }
  found
}

// Where the collection is kept.
pub type Folder { path: Path }
  // It's a full path, so the folder that the game is started from has no say in it.
  claim @path.display().starts_with("/")

// A variable that doesn't hold a full path counts as not set.
pub fn folder() -> Folder {
  if settings.path("XDG_DATA_HOME/lastline") is some(path) and is_full(path) {
    return Folder { path }
  }

  path =
    settings.path("HOME/.local/share/lastline") else fail settings.invalid("HOME", "it isn't set")
  if not is_full(path) {
    fail settings.invalid("HOME", "it isn't a full path, which begins with /")
  }

  Folder { path }
}

fn is_full(path: Path) -> Bool { path.display().starts_with("/") }

pub fn file_in(folder: Folder) -> Path { "{folder.path}/collection.json" }

// A file that can't be understood is a failure and not an empty collection, or a save would erase
// it.
fn parse(contents: [u8]?) -> Collection {
  json.decode_saved<Collection>(contents else return Collection {})
}

pub fn load(folder: Folder) -> Collection {
  claim never uses files except [files.read]

  contents = io.read(file_in(folder)) catch io.Error { reason: :missing, .. } {
    return Collection {}
  }

  parse(contents)
}

// The screen stands still while a save waits for another game's.
const longest_wait = 2s

// Adds these to the file, and returns all that it then holds, which includes other games'
// limericks.
pub fn save(folder: Folder, finished: [Limerick]) -> Collection {
  claim if succeeds { result.has_all(finished) and io.update returned _ }
  claim never uses files except [io.make_folders, io.update]

  io.make_folders(folder.path)
  var latest = Collection {}
  io.update(file_in(folder), wait: longest_wait, contents => {
    // What's written has the new limericks, and all that the file had. So a file that can't be
    // understood is never replaced.
    claim if succeeds {
      json.means_as_saved(result, latest) and latest.has_all(finished)
    }

    claim if succeeds and contents is some(bytes) {
      json.decode_saved<Collection>(bytes) returns held and latest.has_all(held.limericks)
    }

    latest = parse(contents)
    latest.add(finished)
    json.pretty(json.encode(latest)).into_bytes()
  })

  latest
}
