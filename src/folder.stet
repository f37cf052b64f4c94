// The folder that holds one claim's files.
import codec
import io
import json
import sha256
import ./inventory { Inventory }

pub const list_name = "inventory.json"

// The two files of the estimate.
pub table Document | file_name: Str | extension: Str {
  page             | "estimate.txt" | "txt"
  sheet            | "estimate.csv" | "csv"
}

pub data Unusable { message: LogLine }

// Only one copy of the program may have a folder open, or each would save over the other's work.
pub fn lock(folder: Path) -> io.Lock {
  {
    io.make_folders(folder)
    io.lock("{folder}/", 0s)
  } catch e {
    if e.reason is :busy {
      fail Unusable { message: "{folder} is already open in another window" }
    }

    fail Unusable { message: "can't open the folder: {e}" }
  }
}

// Only a missing file starts a new list, since the next save would replace one that's damaged.
pub fn load(folder: Path) -> Inventory {
  claim if succeeds {
    io.read failed io.Error { reason: :missing, .. }
      or any json.decode_saved<Inventory> returned decoded { identical(result, decoded) }
  }

  path: Path = "{folder}/{list_name}"
  saved = io.read(path) catch e {
    if e.reason is :missing { return Inventory.new() }
    fail Unusable { message: "can't read the list: {e}" }
  }

  json.decode_saved<Inventory>(saved) catch e {
    fail Unusable { message: "{path} isn't a valid list, and has been left as it is: {e}" }
  }
}

pub fn encode(list: Inventory) -> Text { json.pretty(json.encode(list)) + "\n" }

// Whether the file is known to hold this list. One that can't be read isn't.
pub fn holds(folder: Path, list: Inventory) -> Bool {
  claim if result {
    any io.read returned saved { saved == encode(list).bytes }
  }

  saved = io.read("{folder}/{list_name}") catch _ { return false }
  saved == encode(list).bytes
}

// A list that's only laid out differently, as with other line endings, is the same version.
fn is_version(saved: [u8], list: Inventory) -> Bool {
  encoded = encode(list)
  if saved == encoded.bytes { return true }
  decoded = json.decode_saved<Inventory>(saved) catch _ { return false }
  encode(decoded) == encoded
}

// Gets ready to save. The lock doesn't keep out a syncing service or an editor, so anything in the
// file but the list that was last saved is first copied to a folder of its own. Returns what's in
// the file, and the name of any such folder.
pub fn make_way(folder: Path, last_saved: Inventory) -> (List<u8>?, Text?) {
  claim if succeeds and result.0 is some(found) {
    is_version(found, last_saved) or any io.save(_, kept, _) returned _ { kept == found }
  }

  saved = read_if_there("{folder}/{list_name}") else return (none, none)
  kept_in = if is_version(saved, last_saved) { none } else { some(set_aside(folder, saved)) }
  (saved, kept_in)
}

// If a try fails after making its copy, the next uses the same folder, so copies don't pile up.
fn set_aside(folder: Path, contents: [u8]) -> Text {
  claim if succeeds {
    any io.save(_, kept, _) returned _ { kept == contents }
  }

  var number = 1
  while holds_other("{folder}/set-aside-{number}/{list_name}", contents) { number += 1 }
  name = "set-aside-{number}"
  io.make_folders("{folder}/{name}")
  io.save("{folder}/{name}/{list_name}", contents)
  name
}

// Fails unless the file still holds what was `found` in it.
pub fn save(folder: Path, found: [u8]?, list: Inventory) {
  claim if succeeds {
    any write_over(_, replaced, contents) returned _ {
      replaced == found and contents == encode(list)
    }
  }

  claim never uses files except [write_over]

  write_over("{folder}/{list_name}", found, encode(list))
}

// What came of saving one file of the estimate. `kept_as` names the copy of what it held before,
// and `problem` says why it wasn't replaced.
pub data Outcome { document: Document, kept_as: Text? = none, problem: Text? = none }

// Each file is saved whether or not the other can be.
pub fn save_estimate(folder: Path, page: Str, sheet: Str) -> List<Outcome> {
  claim any save_document(_, document, contents) returned outcome {
    document is :page and contents == page and result.has(outcome)
  }

  claim any save_document(_, document, contents) returned outcome {
    document is :sheet and contents == sheet and result.has(outcome)
  }

  claim never uses files except [save_document]

  [save_document(folder, :page, page), save_document(folder, :sheet, sheet)]
}

fn save_document(folder: Path, document: Document, contents: Str) -> Outcome {
  claim if result.problem is none {
    any write_over(_, _, written) returned _ { written == contents }
  }

  // Nothing is written over unless it's as the program wrote it, or has been copied.
  claim before write_over(_, replaced, _) {
    if replaced is some(found) {
      (any is_as_written(_, _, checked) returned true { checked == found })
        or any io.save_new(_, kept, _) returned _ { kept == found }
    }
  }

  claim never uses files except [files.read, keep_edited, write_over, note_as_written]

  file: Path = "{folder}/{document.file_name}"
  var outcome = Outcome { document }
  found = read_if_there(file) catch e {
    return Outcome { document, problem: "it can't be read ({e.reason})" }
  }

  if found is some(saved) and not is_as_written(folder, document, saved) {
    outcome.kept_as = keep_edited(folder, document, saved) catch e {
      return Outcome { document, problem: "a copy of it can't be kept ({e.reason})" }
    }
  }

  write_over(file, found, contents) catch e { return Outcome { ..outcome, problem: "{e.reason}" } }
  note_as_written(folder, document, contents)
  outcome
}

fn read_if_there(file: Path) -> List<u8>? {
  some(io.read(file) catch io.Error { reason: :missing, .. } { return none })
}

// Returns the name of the copy, which never replaces another.
fn keep_edited(folder: Path, document: Document, contents: [u8]) -> Text {
  var number = 0
  loop {
    number += 1
    name = "estimate-edited-{number}.{document.extension}"
    io.save_new("{folder}/{name}", contents) catch io.Error { reason: :exists, .. } { continue }
    return name
  }
}

// Fails if the file no longer holds what was `found` in it, since that later edit has no copy.
fn write_over(file: Path, found: [u8]?, contents: Str) {
  claim if succeeds { io.update returned _ }

  io.update(file, now => {
    claim if succeeds { now == found and result == contents.bytes }

    if now != found { fail io.error(file, :changed) }
    copy contents.bytes
  })
}

// A hidden file has the checksum of what the program last wrote. Earlier versions don't count,
// since deleting a row by hand can make one of those.
fn checksum_file(folder: Path, document: Document) -> Path {
  "{folder}/.{document.file_name}.sha256"
}

fn checksum(contents: [u8]) -> Text { codec.hex(sha256.sha256(contents)) }

// Where it can't tell, the answer is no, which only costs a copy.
fn is_as_written(folder: Path, document: Document, contents: [u8]) -> Bool {
  noted = io.read(checksum_file(folder, document)) catch _ { return false }
  noted == checksum(contents).bytes
}

// If this fails, the estimate has still been saved, and the next save keeps a copy of it.
fn note_as_written(folder: Path, document: Document, contents: Str) {
  io.save(checksum_file(folder, document), checksum(contents)) catch _ {}
}

// Whether either file was saved earlier and is no longer the same as this. A save that fails
// halfway replaces just one of them, so neither can vouch for the other.
pub fn has_stale_estimate(folder: Path, page: Str, sheet: Str) -> Bool {
  holds_other("{folder}/{Document.page.file_name}", page)
    or holds_other("{folder}/{Document.sheet.file_name}", sheet)
}

// Whether the file is there, with something other than this in it.
fn holds_other(file: Path, contents: [u8]) -> Bool {
  saved = io.read(file) catch io.Error { reason: :missing, .. } { return false }
  saved != contents
}
