// A file of chunks, which are runs of bytes that can be read one at a time. Whatever points to a
// chunk also has its checksum, so all that's reached from a sound root has been checked.
import bytes { Anywhere, Bytes }
import crc
import io

const buffer_size = 1 << 20

pub data Chunk { offset: Size, size: Size, checksum: u32 }

// What the chunk holds, in a file that has these bytes.
pub spec fn Chunk.bytes_in(self, file: [u8]) -> [u8] {
  if @offset + @size <= file.size { file[@offset..@offset + @size] } else { [] }
}

// A file of the index doesn't hold what was written to it.
pub data Damaged { file: Text }

// `written` is what the file will hold, once the buffer has been added to it.
pub type Writer {
  file: io.File,
  buffer: List<u8> = [],
  size: Size = 0,
  pub readonly written: ProofOnly<List<u8>> = proof_only([]),
}
  claim @size == @written.size
    and @buffer.size <= @size
    and @buffer == @written[@size - @buffer.size..]

// Whether a file that has these bytes starts with all that's been put so far. A chunk's claims are
// about every such file, so that they still hold when more has been put.
pub spec fn Writer.leads_to(self, file: [u8]) -> Bool { @written.is_prefix_of(file) }

// Fails if there's a file at `path` already.
pub fn Writer.create(path: Path) -> Writer { Writer { file: io.create_new(path, replacing: none) } }

pub fn Writer.put(edit self, contents: [u8]) -> Chunk {
  claim @written == old @written + contents

  // The file gets all that leaves the buffer, and nothing else.
  claim io.File.add.calls.size <= 1
  claim before io.File.add(_, added) { added == old @buffer + contents }
  claim if succeeds {
    @buffer == if io.File.add called { [] } else { old @buffer + contents }
  }

  claim every file: List<u8> {
    if @leads_to(file) {
      (old self).leads_to(file) and (fails or result.bytes_in(file) == contents)
    }
  }

  chunk = Chunk { offset: @size, size: contents.size, checksum: crc.crc32c(0, contents) }
  @buffer.extend(contents)
  @size += contents.size
  @written = proof_only(@written + contents)
  if @buffer.size >= buffer_size {
    @file.add(@buffer)
    @buffer.clear()
  }

  chunk
}

// Makes the file's bytes durable, though not its name.
pub fn Writer.finish(take self) {
  claim before io.File.add(_, added) { added == old @buffer and not io.File.add called }
  claim before io.File.sync(_) { io.File.add returned _ }
  claim if succeeds { io.File.sync returned _ }

  @file.add(@buffer)
  @file.sync()
}

// A file that's held open can still be read after another command has removed it, but the system
// limits how many can be. One that's reopened for each read counts only during that read.
pub type Access = held | reopened

pub type Reader { path: Path, held: io.File?, size: Size }
  claim if @held is some(file) { file.name == @path.display() }

pub fn Reader.open(path: Path, access: Access) -> Reader {
  file = io.open(path)
  size = file.size()
  Reader { path, held: if access is :held { file } else { none }, size }
}

// Whether every read of this file so far has agreed with these bytes.
pub spec fn Reader.holds(self, file: [u8]) -> Bool { io.holds(@path.display(), file) }

pub fn Reader.damaged(self) -> Damaged { Damaged { file: @path.display() } }

pub fn Reader.read(self, chunk: Chunk) -> List<u8> {
  claim if succeeds {
    result.size == chunk.size and crc.crc32c(0, result) == chunk.checksum
  }

  claim every file: List<u8> {
    if succeeds and @holds(file) { result == chunk.bytes_in(file) }
  }

  if chunk.offset + chunk.size > @size { fail @damaged() }
  found = match @held {
    some(file) => file.read_exact(chunk.offset, chunk.size)
    none => io.open(@path).read_exact(chunk.offset, chunk.size)
  }

  contents = found else fail @damaged()
  if crc.crc32c(0, contents) != chunk.checksum { fail @damaged() }
  contents
}

pub fn Reader.decode<T: Bytes<Anywhere> + Owned>(self, chunk: Chunk) -> T {
  bytes.try_decode<T>(@read(chunk)) else fail @damaged()
}
