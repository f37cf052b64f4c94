// The folder that holds one claim's files. This has its lock, and the helpers that both parts use.
import codec
import io
import json
import sha256
import ./inventory { Inventory }

part estimate_files, list_file

pub data Unusable { message: LogLine }

// Only one copy of the program may have a folder open, or each would save over the other's work.
pub fn lock(folder: Path) -> io.Lock {
  {
    io.make_folders(folder)
    io.lock("{folder}/", 0s)
  } catch e {
    if e.reason is :busy {
      fail Unusable { message: "{folder} is already open in another window" }
    }

    fail Unusable { message: "can't open the folder: {e}" }
  }
}

fn read_if_there(file: Path) -> List<u8>? {
  some(io.read(file) catch io.Error { reason: :missing, .. } { return none })
}

// This compares byte for byte, and fails if the file is there but can't be read.
fn exists_and_differs(file: Path, contents: [u8]) -> Bool {
  saved = io.read(file) catch io.Error { reason: :missing, .. } { return false }
  saved != contents
}

// Fails if the file no longer holds what was `found` in it, since that later edit has no copy.
fn write_over(file: Path, found: [u8]?, contents: Str) {
  claim if succeeds { io.update returned _ }

  io.update(file, now => {
    claim if succeeds { now == found and result == contents.bytes }

    if now != found { fail io.error(file, :changed) }
    copy contents.bytes
  })
}
