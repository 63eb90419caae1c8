// Keeps the pages' words on disk, so that memory only grows with the number of pages. A mirror
// that's promoted later then needs no second fetch.
import bytes
import io
import ./content { Content, Fingerprint }
import ./service { Problem }

type Extent { at: Int, size: Int }
pub type Spool { file: io.File, size: Int, extents: Map<Fingerprint, Extent> }

// The folder is removed at once, while the file stays open, so a killed run leaves nothing large.
pub fn Spool.new() -> Spool {
  file = io.with_temp_folder(folder => io.open_to_write("{folder}/pages", durable: false)) catch e {
    fail trouble("{e}")
  }

  Spool { file, size: 0, extents: Map() }
}

pub fn Spool.add(edit self, id: Fingerprint, page: Content) {
  if @extents.has(id) { return }
  encoded = bytes.encode(page)
  @file.write_at(@size, encoded) catch e { fail trouble("{e}") }
  @extents[id] = Extent { at: @size, size: encoded.size }
  @size += encoded.size
}

pub fn Spool.get(self, id: Fingerprint) -> Content {
  extent = @extents.get(id) else panic("a page is spooled before it's cataloged")
  stored = @file.read_exact(extent.at, extent.size) catch e { fail trouble("{e}") }
  encoded = stored else fail trouble("it was cut short")
  bytes.try_decode<Content>(encoded) else fail trouble("it's damaged")
}

fn trouble(reason: Str) -> Problem {
  Problem { message: "can't keep the pages in a temporary file: {reason}" }
}
