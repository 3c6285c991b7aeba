// The audit's file, and the files that the program imports or writes in the working folder.
import file_changes { Snapshot }
import io
import ./audit { Audit }
import ./cells { refuse }

// Remembers what the file held, so that a save can't overwrite somebody else's work.
pub type AuditFile { path: Path, known: Frozen<Snapshot> }

// There's no audit if there's no file yet.
pub fn open(path: Path) -> (AuditFile, Audit?) {
  snapshot = file_changes.snapshot(path)
  audit: Audit? = if snapshot.bytes is some(bytes) { Audit.from_saved(bytes) } else { none }
  (AuditFile { path, known: Frozen.of(snapshot) }, audit)
}

pub fn AuditFile.save(edit self, audit: Audit) {
  // It saves this audit, and only over what this program last read or wrote.
  claim never uses files except [files.read, Snapshot.replace_if_unchanged]
  claim before Snapshot.replace_if_unchanged(seen, path, bytes, _) {
    seen.bytes == old @known.bytes and path == old @path and bytes == audit.to_saved().bytes
  }

  claim if succeeds { Snapshot.replace_if_unchanged returned _ }

  // It never takes somebody else's version for its own.
  claim @known.bytes == old @known.bytes or @known.bytes == audit.to_saved().bytes

  bytes = audit.to_saved().into_bytes()
  written = Snapshot { bytes }
  @known.replace_if_unchanged(@path, bytes) catch e {
    // A save can fail after it has replaced the file. The next mustn't take that for a stranger's.
    if file_changes.snapshot(@path).bytes == written.bytes { @known = Frozen.of(written) }
    fail e
  }

  @known = Frozen.of(written)
}

// These are the names that the limits in package.stet let the program read.
pub fn read_csv(name: Str) -> List<u8> {
  claim never uses files except [files.read]

  if name.has('/') or not (name.ends_with(".csv") or name.ends_with(".CSV")) {
    refuse("Name a .csv file in the working folder.")
  }

  io.read("./{name}") catch e { refuse("Not imported: {e}") }
}

// Saves a file under the first free name of stem.extension, stem-2.extension and so on, and returns
// that name.
pub fn save_numbered(stem: Str, extension: Str, contents: Str) -> Text {
  claim if succeeds {
    any io.save_new(_, saved) returned _ { saved == contents.bytes }
  }

  var number = 1
  loop {
    name = if number == 1 { "{stem}.{extension}" } else { "{stem}-{number}.{extension}" }
    io.save_new("./{name}", contents) catch io.Error { reason: :exists, .. } {
      number += 1
      continue
    }

    return name
  }
}
