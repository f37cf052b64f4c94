// The list's file, and the folders that keep versions of it that something else wrote.
part of folder

pub const list_name = "inventory.json"

// Only a missing file starts a new list, since the next save would replace one that's damaged.
pub fn load(folder: Path) -> Inventory {
  claim if succeeds {
    io.read failed io.Error { reason: :missing, .. }
      or any json.decode_saved<Inventory> returned decoded { identical(result, decoded) }
  }

  path: Path = "{folder}/{list_name}"
  saved = io.read(path) catch e {
    if e.reason is :missing { return Inventory.new() }
    fail Unusable { message: "can't read the list: {e}" }
  }

  json.decode_saved<Inventory>(saved) catch e {
    fail Unusable { message: "{path} isn't a valid list, and has been left as it is: {e}" }
  }
}

pub fn encode(list: Inventory) -> Text { json.pretty(json.encode(list)) + "\n" }

// Whether the file is known to have just the bytes that saving this list would write. Another
// layout doesn't count, and nor does a file that's missing or can't be read.
pub fn is_saved_exactly(folder: Path, list: Inventory) -> Bool {
  claim if result {
    any io.read returned saved { saved == encode(list).bytes }
  }

  saved = io.read("{folder}/{list_name}") catch _ { return false }
  saved == encode(list).bytes
}

// Whether these bytes read as this list, even if they're laid out differently, as with other line
// endings. Bytes that aren't a list don't.
fn is_list_in_any_layout(saved: [u8], list: Inventory) -> Bool {
  encoded = encode(list)
  if saved == encoded.bytes { return true }
  decoded = json.decode_saved<Inventory>(saved) catch _ { return false }
  encode(decoded) == encoded
}

// What was in the list's file before a save, or none if it was missing, and the name of the folder
// that it was set aside in, if it had to be.
pub data Found { contents: List<u8>?, set_aside_in: Text? = none }

// Gets ready to save. The lock doesn't keep out a syncing service or an editor, so anything in the
// file but the list that was last saved is first copied to a folder of its own.
pub fn make_way(folder: Path, last_saved: Inventory) -> Found {
  claim if succeeds and result.contents is some(found) {
    is_list_in_any_layout(found, last_saved) or any io.save(_, kept, _) returned _ { kept == found }
  }

  saved = read_if_there("{folder}/{list_name}") else return Found { contents: none }
  if is_list_in_any_layout(saved, last_saved) { return Found { contents: saved } }
  Found { set_aside_in: set_aside(folder, saved), contents: saved }
}

// If a try fails after making its copy, the next uses the same folder, so copies don't pile up.
fn set_aside(folder: Path, contents: [u8]) -> Text {
  claim if succeeds {
    any io.save(_, kept, _) returned _ { kept == contents }
  }

  var number = 1
  while exists_and_differs("{folder}/set-aside-{number}/{list_name}", contents) { number += 1 }
  name = "set-aside-{number}"
  io.make_folders("{folder}/{name}")
  io.save("{folder}/{name}/{list_name}", contents)
  name
}

// Fails unless the file still holds what was `found` in it.
pub fn save(folder: Path, found: [u8]?, list: Inventory) {
  claim if succeeds {
    any write_over(_, replaced, contents) returned _ {
      replaced == found and contents == encode(list)
    }
  }

  claim never uses files except [write_over]

  write_over("{folder}/{list_name}", found, encode(list))
}
