// Keeps an archive in one file, which is replaced whole, so a run is saved all or not at all.
import bytes
import io
import xxh
import ./archive { Archive }

// The file has this, then a checksum of the rest, and then the archive.
const signature = "news threads\n"
const checksum_size = 8

pub table Unreadable | message: Str {
  missing            | "there's no such archive, so make one with `threads init`"
  not_an_archive     | "the file isn't an archive"
  damaged            | "the archive is damaged"
  newer              | "the archive was saved by another version of this program"
}

pub fn create(path: Path, archive: Archive) { io.save_new(path, encode(archive)) }

pub fn load(path: Path) -> Archive {
  decode(io.read(path) catch io.Error { reason: :missing, .. } { fail Unreadable.missing })
}

// Other runs wait their turn. A missing file isn't a new archive, since a mistyped name would then
// give out the same identifiers again.
pub fn change<T: Owned, E>(path: Path, apply: readonly fn(edit Archive) -> T fails E) -> T {
  var outcome: T? = none
  io.update(path, contents => {
    var archive = decode(contents else fail Unreadable.missing)
    outcome = apply(edit archive)
    encode(archive)
  })

  (take outcome) else panic("an update that succeeds has called its closure")
}

fn encode(archive: Archive) -> List<u8> {
  contents = bytes.encode(archive)
  concat([signature, xxh.xxh64(contents).le_bytes(), contents])
}

fn decode(file: [u8]) -> Archive {
  rest = file.strip_prefix(signature) else fail Unreadable.not_an_archive
  checksum = rest.le64(0) else fail Unreadable.damaged
  contents = rest[checksum_size..]
  if xxh.xxh64(contents) != checksum { fail Unreadable.damaged }
  bytes.try_decode<Archive>(contents) else fail Unreadable.newer
}
