// A store that writes nothing, so that the times are the package's own.
import readmerge { Read, Store }

pub data IdleStore {}

pub IdleStore is Store {
  fn begin_read(edit self, _request: Read) fails nothing {}
  fn fill(edit self, _offset: Size, edit into: [u8]) -> Int fails nothing { into.size }
}
