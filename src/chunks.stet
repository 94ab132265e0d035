// A file of chunks, which are runs of bytes that can be read one at a time. Whatever points to a
// chunk also has its checksum, so all that's reached from a sound root has been checked.
import bytes { Anywhere, Bytes }
import crc
import io

const buffer_size = 1 << 20

pub data Chunk { offset: Size, size: Size, checksum: u32 }

// A file of the index doesn't hold what was written to it.
pub data Damaged { file: Text }

pub type Writer { file: io.File, buffer: List<u8> = [], size: Size = 0 }

// Fails if there's a file at `path` already.
pub fn Writer.create(path: Path) -> Writer { Writer { file: io.create_new(path, replacing: none) } }

pub fn Writer.put(edit self, contents: [u8]) -> Chunk {
  chunk = Chunk { offset: @size, size: contents.size, checksum: crc.crc32c(0, contents) }
  @buffer.extend(contents)
  @size += contents.size
  if @buffer.size >= buffer_size {
    @file.add(@buffer)
    @buffer.clear()
  }

  chunk
}

// Makes the file's bytes durable, though not its name.
pub fn Writer.finish(take self) {
  @file.add(@buffer)
  @file.sync()
}

pub type Reader { file: io.File, size: Size }

pub fn Reader.open(path: Path) -> Reader {
  file = io.open(path)
  size = file.size()
  Reader { file, size }
}

pub fn Reader.damaged(self) -> Damaged { Damaged { file: @file.name } }

pub fn Reader.read(self, chunk: Chunk) -> List<u8> {
  claim if succeeds {
    result.size == chunk.size and crc.crc32c(0, result) == chunk.checksum
  }

  if chunk.offset + chunk.size > @size { fail @damaged() }
  contents = @file.read_exact(chunk.offset, chunk.size) else fail @damaged()
  if crc.crc32c(0, contents) != chunk.checksum { fail @damaged() }
  contents
}

pub fn Reader.decode<T: Bytes<Anywhere> + Owned>(self, chunk: Chunk) -> T {
  bytes.try_decode<T>(@read(chunk)) else fail @damaged()
}
