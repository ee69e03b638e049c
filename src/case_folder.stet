// Keeps a case in a folder: case.json, and a letter for each reader.
import file_changes { Snapshot }
import io
import json
import ./case { Case }
import ./letter
import ./people { Reader }

// What one window knows of its folder. It's kept up to date even by a save that fails partway.
pub data Visit {
  case_file: List<u8>? = none,  // case.json, as this window last opened or wrote it
  copies: List<Text> = [],      // the names of the copies that it has made, until a save succeeds
}

pub fn letter_name(reader: Reader) -> Text { "{reader.name}.txt" }

fn case_path(folder: Path) -> Path { "{folder}/case.json" }
fn letter_path(folder: Path, reader: Reader) -> Path { "{folder}/{letter_name(reader)}" }

fn read_if_there(path: Path) -> List<u8>? {
  io.read(path) catch io.Error { reason: :missing, .. } { none }
}

// An unknown field is refused, because the next save would drop it.
pub fn load(folder: Path, edit visit: Visit) -> Case? {
  visit.case_file = read_if_there(case_path(folder))
  json.decode_strict<Case>(try visit.case_file)
}

// The letters that aren't what this case gives, because they were edited or a save was cut short.
pub fn differing_letters(folder: Path, case: Case) -> List<Text> {
  var names = List<Text>()
  for reader in Reader.all {
    found = read_if_there(letter_path(folder, reader))
    if found != some(letter.write(case, reader).into_bytes()) { names.push(letter_name(reader)) }
  }

  names
}

// `previous` is the case as it was last saved. A letter that didn't come from that is somebody's
// work, and so is a case.json that this window hasn't seen, so a copy is kept. This returns the
// names of those copies, after any that a failed save made.
pub fn save(folder: Path, case: Case, previous: Case?, edit visit: Visit) -> List<Text> {
  // Each reader's file gets that reader's letter, DRAFT line and all, and only once the case is
  // saved.
  claim before io.save(path, contents, _) {
    save_case returned _ and any reader: Reader {
      path == letter_path(folder, reader) and contents == letter.write(case, reader).bytes
    }
  }

  claim before Snapshot.replace_if_unchanged(_, path, contents, _) {
    path == case_path(folder) and contents == json.encode(case).bytes
  }

  claim if succeeds {
    every reader: Reader {
      any io.save(path, contents, _) returned _ {
        path == letter_path(folder, reader) and contents == letter.write(case, reader).bytes
      }
    }
  }

  claim never uses files except [files.read, io.save, io.save_new, Snapshot.replace_if_unchanged]

  // The case goes first, since the letters can be written again from it.
  save_case(folder, json.encode(case), edit visit)

  for reader in Reader.all {
    path = letter_path(folder, reader)
    text = letter.write(case, reader)
    if read_if_there(path) is some(found)
        and found != text.bytes
        and not (previous is some(earlier) and found == letter.write(earlier, reader).bytes) {
      visit.copies.push(keep_copy(folder, reader.name, "txt", found))
    }

    io.save(path, text)
  }

  replace(edit visit.copies, [])
}

fn save_case(folder: Path, contents: [u8], edit visit: Visit) {
  // What's replaced is what this window last opened or wrote, or else it has been copied.
  claim before Snapshot.replace_if_unchanged(found, _, _, _) {
    found.bytes is not some(bytes)
      or bytes == (old visit).case_file
      or any io.save_new(_, kept, _) returned _ { kept == bytes }
  }

  claim if succeeds {
    Snapshot.replace_if_unchanged returned _ and visit.case_file == contents
  }

  // A sync takes no lock, so it may replace the file again while the copy is made.
  loop {
    found = file_changes.snapshot(case_path(folder))
    if found.bytes is some(bytes) and bytes != visit.case_file {
      visit.copies.push(keep_copy(folder, "case", "json", bytes))
    }

    found.replace_if_unchanged(
      case_path(folder),
      contents,
    ) catch io.Error { reason: :changed, .. } {
      continue
    }

    visit.case_file = copy contents
    return
  }
}

fn keep_copy(folder: Path, stem: Str, extension: Str, contents: [u8]) -> Text {
  var number = 1
  loop {
    name = "{stem}-old-{number}.{extension}"
    io.save_new("{folder}/{name}", contents) catch io.Error { reason: :exists, .. } {
      number += 1
      continue
    }

    return name
  }
}
