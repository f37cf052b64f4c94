// The estimate's two files, and the copies of any that were edited by hand.
part of folder

// The two files of the estimate.
pub table Document | file_name: Str | extension: Str {
  page             | "estimate.txt" | "txt"
  sheet            | "estimate.csv" | "csv"
}

// What came of saving one file of the estimate. `kept_as` names the copy of what it held before,
// and `problem` says why it wasn't replaced.
pub data Outcome { document: Document, kept_as: Text? = none, problem: Text? = none }

// Each file is saved whether or not the other can be.
pub fn save_estimate(folder: Path, page: Str, sheet: Str) -> List<Outcome> {
  claim any save_document(_, document, contents) returned outcome {
    document is :page and contents == page and result.has(outcome)
  }

  claim any save_document(_, document, contents) returned outcome {
    document is :sheet and contents == sheet and result.has(outcome)
  }

  claim never uses files except [save_document]

  [save_document(folder, :page, page), save_document(folder, :sheet, sheet)]
}

fn save_document(folder: Path, document: Document, contents: Str) -> Outcome {
  claim if result.problem is none {
    any write_over(_, _, written) returned _ { written == contents }
  }

  // Nothing is written over unless it's as the program wrote it, or has been copied.
  claim before write_over(_, replaced, _) {
    if replaced is some(found) {
      (any is_as_written(_, _, checked) returned true { checked == found })
        or any io.save_new(_, kept, _) returned _ { kept == found }
    }
  }

  claim never uses files except [files.read, keep_edited, write_over, note_as_written]

  file: Path = "{folder}/{document.file_name}"
  var outcome = Outcome { document }
  found = read_if_there(file) catch e {
    return Outcome { document, problem: "it can't be read ({e.reason})" }
  }

  if found is some(saved) and not is_as_written(folder, document, saved) {
    outcome.kept_as = keep_edited(folder, document, saved) catch e {
      return Outcome { document, problem: "a copy of it can't be kept ({e.reason})" }
    }
  }

  write_over(file, found, contents) catch e { return Outcome { ..outcome, problem: "{e.reason}" } }
  note_as_written(folder, document, contents)
  outcome
}

// Returns the name of the copy, which never replaces another.
fn keep_edited(folder: Path, document: Document, contents: [u8]) -> Text {
  var number = 0
  loop {
    number += 1
    name = "estimate-edited-{number}.{document.extension}"
    io.save_new("{folder}/{name}", contents) catch io.Error { reason: :exists, .. } { continue }
    return name
  }
}

// A hidden file has the checksum of what the program last wrote. Earlier versions don't count,
// since deleting a row by hand can make one of those.
fn checksum_file(folder: Path, document: Document) -> Path {
  "{folder}/.{document.file_name}.sha256"
}

fn checksum(contents: [u8]) -> Text { codec.hex(sha256.sha256(contents)) }

// Where it can't tell, the answer is no, which only costs a copy.
fn is_as_written(folder: Path, document: Document, contents: [u8]) -> Bool {
  noted = io.read(checksum_file(folder, document)) catch _ { return false }
  noted == checksum(contents).bytes
}

// If this fails, the estimate has still been saved, and the next save keeps a copy of it.
fn note_as_written(folder: Path, document: Document, contents: Str) {
  io.save(checksum_file(folder, document), checksum(contents)) catch _ {}
}

// Whether either file was saved earlier and is no longer the same as this. A save that fails
// halfway replaces just one of them, so neither can vouch for the other.
pub fn has_stale_estimate(folder: Path, page: Str, sheet: Str) -> Bool {
  exists_and_differs("{folder}/{Document.page.file_name}", page)
    or exists_and_differs("{folder}/{Document.sheet.file_name}", sheet)
}
