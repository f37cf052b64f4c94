// The folder that holds one claim's files.
import io
import json
import ./inventory { Inventory }

pub const list_name = "inventory.json"
pub const page_name = "estimate.txt"
pub const sheet_name = "estimate.csv"

pub data Unusable { message: LogLine }

// Only one copy of the program may have a folder open, or each would save over the other's work.
pub fn lock(folder: Path) -> io.Lock {
  {
    io.make_folders(folder)
    io.lock("{folder}/", 0s)
  } catch e {
    if e.reason is :busy {
      fail Unusable { message: "{folder} is already open in another window" }
    }

    fail Unusable { message: "can't open the folder: {e}" }
  }
}

// Only a missing file starts a new list, since the next save would replace one that's damaged.
pub fn load(folder: Path) -> Inventory {
  claim if succeeds {
    io.read failed io.Error { reason: :missing, .. }
      or any json.decode_saved<Inventory> returned decoded { identical(result, decoded) }
  }

  path: Path = "{folder}/{list_name}"
  saved = io.read(path) catch e {
    if e.reason is :missing { return Inventory.new() }
    fail Unusable { message: "can't read the list: {e}" }
  }

  json.decode_saved<Inventory>(saved) catch e {
    fail Unusable { message: "{path} isn't a valid list, and has been left as it is: {e}" }
  }
}

pub fn encode(list: Inventory) -> Text { json.pretty(json.encode(list)) + "\n" }

pub fn save(folder: Path, list: Inventory) {
  claim if succeeds {
    any io.save(_, contents, _) returned _ { contents == encode(list).bytes }
  }

  io.save("{folder}/{list_name}", encode(list))
}

pub fn save_estimate(folder: Path, page: Str, sheet: Str) {
  claim if succeeds {
    any io.save(_, contents, _) returned _ { contents == page.bytes }
  }

  claim if succeeds {
    any io.save(_, contents, _) returned _ { contents == sheet.bytes }
  }

  io.save("{folder}/{sheet_name}", sheet)
  io.save("{folder}/{page_name}", page)
}

// Whether either file was saved earlier and is no longer the same as this. A save that fails
// halfway replaces just one of them, so neither can vouch for the other.
pub fn has_stale_estimate(folder: Path, page: Str, sheet: Str) -> Bool {
  is_stale("{folder}/{page_name}", page) or is_stale("{folder}/{sheet_name}", sheet)
}

fn is_stale(file: Path, current: Str) -> Bool {
  saved = io.read(file) catch io.Error { reason: :missing, .. } { return false }
  saved != current.bytes
}
