// The file that tests read. This isn't a .tests file, since the scripts in test/ use it too.
import readmerge { Range }

// The file's bytes are all below this, so a test can mark its buffers with the higher values.
const byte_values = 251

// This one shows what was never written.
pub const blank: u8 = 255

// The first bytes are their own offsets, so they all differ in a small job. The rest are scrambled,
// so that no mistake in a large offset gives the same bytes.
pub fn file_byte(offset: Int) -> u8 {
  if offset < byte_values { return u8(offset) }
  u8(((u64(offset) *% 0x9e37_79b9_7f4a_7c15) >> 32) % byte_values)
}

pub fn file_bytes(range: Range) -> List<u8> {
  List.filled_by(range.size, at => file_byte(range.offset + at))
}

// This is for a simulated store.
pub fn contents(offset: Size, edit into: [u8]) {
  for at in 0..into.size { into[at] = file_byte(offset + at) }
}

// This is for `receive`.
pub fn from_file(offset: Size, edit into: [u8]) -> Int {
  contents(offset, edit into)
  into.size
}

pub fn blank_buffers(sizes: [Int]) -> List<List<u8>> { sizes.map(size => List.filled(size, blank)) }

// Whether a range's destination holds the file's bytes.
pub fn has_its_bytes(range: Range, buffers: [List<u8>]) -> Bool {
  for at, byte in buffers[range.buffer][range.at..range.at + range.size] {
    if byte != file_byte(range.offset + at) { return false }
  }

  true
}
