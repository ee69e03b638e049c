// Keeps a case in a folder: case.json, and a letter for each reader.
import io
import json
import ./case { Case }
import ./letter
import ./people { Reader }

pub fn letter_name(reader: Reader) -> Text { "{reader.name}.txt" }

fn case_path(folder: Path) -> Path { "{folder}/case.json" }
fn letter_path(folder: Path, reader: Reader) -> Path { "{folder}/{letter_name(reader)}" }

fn read_if_there(path: Path) -> List<u8>? {
  io.read(path) catch io.Error { reason: :missing, .. } { none }
}

// An unknown field is refused, because the next save would drop it.
pub fn load(folder: Path) -> Case? {
  json.decode_strict<Case>(try read_if_there(case_path(folder)))
}

// The letters that aren't what this case gives, because they were edited or a save was cut short.
pub fn differing_letters(folder: Path, case: Case) -> List<Text> {
  var names = List<Text>()
  for reader in Reader.all {
    found = read_if_there(letter_path(folder, reader))
    if found != some(letter.write(case, reader).into_bytes()) { names.push(letter_name(reader)) }
  }

  names
}

// `previous` is the case as it was last saved. A letter that didn't come from that is somebody's
// work, so a copy is kept. This returns the names of those copies.
pub fn save(folder: Path, case: Case, previous: Case?) -> List<Text> {
  // Each reader's file gets that reader's letter, DRAFT line and all, and only once the case is
  // saved.
  claim before io.save(path, contents, _) {
    (path == case_path(folder) and contents == json.encode(case).bytes)
      or (io.save returned _ and any reader: Reader {
        path == letter_path(folder, reader) and contents == letter.write(case, reader).bytes
      })
  }

  claim if succeeds {
    every reader: Reader {
      any io.save(path, contents, _) returned _ {
        path == letter_path(folder, reader) and contents == letter.write(case, reader).bytes
      }
    }
  }

  claim never uses files except [files.read, io.save, io.save_new]

  // The case goes first, since the letters can be written again from it.
  io.save(case_path(folder), json.encode(case))

  var copies = List<Text>()
  for reader in Reader.all {
    path = letter_path(folder, reader)
    text = letter.write(case, reader)
    if read_if_there(path) is some(found)
        and found != text.bytes
        and not (previous is some(earlier) and found == letter.write(earlier, reader).bytes) {
      copies.push(keep_copy(folder, reader, found))
    }

    io.save(path, text)
  }

  copies
}

fn keep_copy(folder: Path, reader: Reader, contents: [u8]) -> Text {
  var number = 1
  loop {
    name = "{reader.name}-old-{number}.txt"
    io.save_new("{folder}/{name}", contents) catch io.Error { reason: :exists, .. } {
      number += 1
      continue
    }

    return name
  }
}
