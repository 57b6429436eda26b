// The file that a draft is kept in.
import file_changes { Snapshot }
import io

pub type DraftFile {
  pub readonly name: Text,
  path: Path,
  // What the file held when it was last read or saved, or none if it wasn't there.
  pub readonly contents: Text? = none,
}

// A file that's expected not to exist yet.
pub fn DraftFile.new(name: Str, path: Path) -> DraftFile { DraftFile { name, path } }

// A name that's typed in the editor stays inside the working folder.
pub fn DraftFile.named(name: Str) -> DraftFile? {
  folder: Path = "."
  DraftFile(name, try folder.inside(name.trim_prefix("./")))
}

pub fn DraftFile.read(edit self) { @contents = io.read_text(@path) }

// Fails with `changed` if the file doesn't hold what it did, so that nobody's work is overwritten.
pub fn DraftFile.save(edit self, text: Str) {
  // The text only counts as saved once it's been written in place of what was last read or saved.
  claim @contents == if succeeds { text } else { old @contents }
  claim if succeeds { Snapshot.replace_if_unchanged returned _ }
  claim before Snapshot.replace_if_unchanged(had, _, written) {
    written == text.bytes and match old @contents {
      some(contents) => had.bytes is some(bytes) and bytes == contents.bytes
      none => had.bytes is none
    }
  }

  expected = Snapshot { bytes: @contents.map(contents => copy contents.bytes) }
  expected.replace_if_unchanged(@path, text)
  @contents = text
}

pub fn DraftFile.overwrite(edit self, text: Str) {
  claim @contents == if succeeds { text } else { old @contents }
  claim if succeeds { io.update returned _ }
  claim io.update.calls.size <= 1
  claim never uses files except [io.update]

  io.update(@path, _ => {
    claim result == text.bytes

    copy text.bytes
  })

  @contents = text
}

// Keeps unsaved work in a new file in the working folder, and returns that file's name. Only its
// owner may read it, since the draft may be confidential.
pub fn rescue(text: Str) -> Text {
  claim if succeeds { Snapshot.replace_if_unchanged returned _ }
  claim before Snapshot.replace_if_unchanged(had, _, written) {
    written == text.bytes and had.bytes is none
  }

  claim never uses files except [Snapshot.replace_if_unchanged]

  absent = Snapshot { bytes: none }
  var number = 1
  loop {
    name = "recovered-draft-{number}.txt"
    absent.replace_if_unchanged(
      "./{name}",
      text,
      mode: 0o600,
    ) catch io.Error { reason: :changed, .. } {
      number += 1
      continue
    }

    return name
  }
}
