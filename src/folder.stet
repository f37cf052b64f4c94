// The folder that holds one claim's files.
import io
import json
import ./inventory { Inventory }

pub const list_name = "inventory.json"
pub const page_name = "estimate.txt"
pub const sheet_name = "estimate.csv"

pub data Unusable { message: LogLine }

// Only one copy of the program may have a folder open, or each would save over the other's work.
pub fn lock(folder: Path) -> io.Lock {
  {
    io.make_folders(folder)
    io.lock("{folder}/", 0s)
  } catch e {
    if e.reason is :busy {
      fail Unusable { message: "{folder} is already open in another window" }
    }

    fail Unusable { message: "can't open the folder: {e}" }
  }
}

// Only a missing file starts a new list, since the next save would replace one that's damaged.
pub fn load(folder: Path) -> Inventory {
  claim if succeeds {
    io.read failed io.Error { reason: :missing, .. }
      or any json.decode_saved<Inventory> returned decoded { identical(result, decoded) }
  }

  path: Path = "{folder}/{list_name}"
  saved = io.read(path) catch e {
    if e.reason is :missing { return Inventory.new() }
    fail Unusable { message: "can't read the list: {e}" }
  }

  json.decode_saved<Inventory>(saved) catch e {
    fail Unusable { message: "{path} isn't a valid list, and has been left as it is: {e}" }
  }
}

pub fn encode(list: Inventory) -> Text { json.pretty(json.encode(list)) + "\n" }

// Whether the file is known to hold this list. One that can't be read isn't.
pub fn holds(folder: Path, list: Inventory) -> Bool {
  claim if result {
    any io.read returned saved { saved == encode(list).bytes }
  }

  saved = io.read("{folder}/{list_name}") catch _ { return false }
  saved == encode(list).bytes
}

// The contents of the list's file that can be written over with nothing lost, since this sitting
// read them, wrote them or has set them aside.
pub type Known { versions: Frozen<List<List<u8>>> }

pub fn Known.new(list: Inventory) -> Known {
  Known { versions: Frozen.of([encode(list).into_bytes()]) }
}

// A list that's only laid out differently, as with other line endings, is the same version.
fn Known.has(self, saved: [u8]) -> Bool {
  if @versions.any(version => version == saved) { return true }
  list = json.decode_saved<Inventory>(saved) catch _ { return false }
  tidied = encode(list)
  @versions.any(version => version == tidied.bytes)
}

// Gets ready to save `next`. The lock doesn't keep out a syncing service or an editor, so a version
// that one of those wrote is first copied to a folder of its own. Returns what's known from now on,
// whether or not the save works, and the name of any such folder.
pub fn make_way(folder: Path, known: Known, next: Inventory) -> (Known, Text?) {
  claim if succeeds {
    io.read failed io.Error { reason: :missing, .. } or any io.read returned found {
      known.has(found) or any io.save(_, kept, _) returned _ { kept == found }
    }
  }

  saved = io.read("{folder}/{list_name}") catch io.Error { reason: :missing, .. } {
    return (Known(next), none)
  }

  kept_in = if known.has(saved) { none } else { some(set_aside(folder, saved)) }
  (Known { versions: Frozen.of([saved, encode(next).into_bytes()]) }, kept_in)
}

// If a try fails after making its copy, the next uses the same folder, so copies don't pile up.
fn set_aside(folder: Path, contents: [u8]) -> Text {
  claim if succeeds {
    any io.save(_, kept, _) returned _ { kept == contents }
  }

  var number = 1
  while holds_other("{folder}/set-aside-{number}/{list_name}", contents) { number += 1 }
  name = "set-aside-{number}"
  io.make_folders("{folder}/{name}")
  io.save("{folder}/{name}/{list_name}", contents)
  name
}

pub fn save(folder: Path, list: Inventory) {
  claim if succeeds {
    any io.save(_, contents, _) returned _ { contents == encode(list).bytes }
  }

  io.save("{folder}/{list_name}", encode(list))
}

pub fn save_estimate(folder: Path, page: Str, sheet: Str) {
  claim if succeeds {
    any io.save(_, contents, _) returned _ { contents == page.bytes }
  }

  claim if succeeds {
    any io.save(_, contents, _) returned _ { contents == sheet.bytes }
  }

  io.save("{folder}/{sheet_name}", sheet)
  io.save("{folder}/{page_name}", page)
}

// Whether either file was saved earlier and is no longer the same as this. A save that fails
// halfway replaces just one of them, so neither can vouch for the other.
pub fn has_stale_estimate(folder: Path, page: Str, sheet: Str) -> Bool {
  holds_other("{folder}/{page_name}", page) or holds_other("{folder}/{sheet_name}", sheet)
}

// Whether the file is there, with something other than this in it.
fn holds_other(file: Path, contents: [u8]) -> Bool {
  saved = io.read(file) catch io.Error { reason: :missing, .. } { return false }
  saved != contents
}
