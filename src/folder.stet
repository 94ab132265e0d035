// An index is a folder that has some segments and a manifest, which lists them. A change writes a
// new segment and then replaces the manifest, so it takes effect all at once or not at all.
import bytes { Bytes }
import crc
import io
import ./chunks { Access, Chunk }
import ./index { Index }
import ./loose { Spelling }
import ./segment { Segment }

// A manifest is this line, the checksum of the rest, and then a Manifest. Change the number if text
// is to be split, tidied or rewritten in another way, since an old index would then miss matches.
const signature = "thaisearch index 1\n"

data SegmentFile { number: Size, root: Chunk }

// The files are in order from oldest to newest. `withdrawn` names the pages that mustn't be indexed
// again. It's here so that it outlives every segment, even a damaged one. `tagged` names those that
// had a noindex tag at the last build or update, each of which makes that list afresh.
pub type Manifest {
  pub readonly files: List<SegmentFile> = [],
  pub withdrawn: Set<Text> = Set(),
  pub tagged: Set<Text> = Set(),
}

Manifest is Bytes { is_saved = true }

pub spec fn is_withdrawn(found: Manifest?, name: Str) -> Bool {
  found is some(manifest) and manifest.withdrawn.has(name)
}

pub spec fn keeps_withdrawn(before: Manifest?, after: Manifest) -> Bool {
  if before is some(manifest) {
    every name in manifest.withdrawn { after.withdrawn.has(name) }
  }
}

// Whether all of the old files are still listed, with one new one after them.
pub spec fn adds_a_file(before: Manifest?, after: Manifest) -> Bool {
  before is some(manifest)
    and after.files.size == manifest.files.size + 1
    and after.files[..manifest.files.size] == manifest.files
}

// The folder has no manifest.
pub data NoIndex { folder: Text }

// A build can't mend this as it does a segment, since it wouldn't know which pages are withdrawn.
pub data DamagedManifest { file: Text }

fn manifest_path(folder: Path) -> Path { "{folder}/manifest" }

fn segment_name(number: Int) -> Text { "{number.zero_pad(6)}.segment" }

fn segment_path(folder: Path, number: Int) -> Path { "{folder}/{segment_name(number)}" }

fn is_segment_name(name: Str) -> Bool {
  name.cut('.').0.parse_digits(10) is some(number) and name == segment_name(number)
}

fn read_manifest(folder: Path) -> Manifest? {
  path = manifest_path(folder)
  saved = io.read(path) catch io.Error { reason: :missing, .. } { return none }
  decode_manifest(saved) else fail DamagedManifest { file: "{path}" }
}

fn decode_manifest(saved: [u8]) -> Manifest? {
  rest = try saved.strip_prefix(signature)
  checksum = try rest.le32(0)
  if checksum != crc.crc32c(0, rest[4..]) { return none }
  bytes.try_decode<Manifest>(rest[4..])
}

fn save_manifest(folder: Path, manifest: Manifest) {
  body = bytes.encode(manifest)
  io.save(manifest_path(folder), concat([signature, crc.crc32c(0, body).le_bytes(), body]))
}

fn open_listed(folder: Path, manifest: Manifest, access: Access, spelling: Spelling) -> Index {
  segments = manifest.files.map(file => {
    Segment.open(segment_path(folder, file.number), file.root, access, spelling)
  })

  Index.of(segments)
}

pub fn open_index(folder: Path, spelling: Spelling = :exact) -> Index {
  claim if succeeds {
    every segment in result.segments { segment.spelling == spelling }
  }

  open_with_manifest(folder, spelling).0
}

// Returns the index, and the manifest that it was opened from. This takes no lock, so that a search
// never waits for a build.
pub fn open_with_manifest(folder: Path, spelling: Spelling = :exact) -> (Index, Manifest) {
  loop {
    manifest = read_manifest(folder) else fail NoIndex { folder: "{folder}" }
    index = open_listed(folder, manifest, :held, spelling) catch e {
      // Another command may have just replaced the files, and removed the ones that we wanted.
      if read_manifest(folder) != manifest { continue }
      fail e
    }

    return (index, manifest)
  }
}

// The right to change an index, which one command has at a time. A change to the manifest's lists
// is saved by `commit` or `save_lists`.
pub type Editor { folder: Path, lock: io.Lock, pub manifest: Manifest }

pub fn Editor.open(folder: Path) -> Editor {
  claim if succeeds {
    last read_manifest returned found and every name: Text {
      result.manifest.withdrawn.has(name) == is_withdrawn(found, name)
    }
  }

  if not io.exists(folder) { fail NoIndex { folder: "{folder}" } }
  lock = io.lock("{folder}/")
  Editor.recover(folder, lock, read_manifest(folder) else fail NoIndex { folder: "{folder}" })
}

pub fn Editor.open_or_create(folder: Path) -> Editor {
  claim if succeeds {
    last read_manifest returned found and every name: Text {
      result.manifest.withdrawn.has(name) == is_withdrawn(found, name)
    }
  }

  io.make_folders(folder)
  lock = io.lock("{folder}/")
  Editor.recover(folder, lock, read_manifest(folder) else first_manifest(folder))
}

// A first build that was cut short leaves only segment 1. Any other shows that a manifest has been
// lost, and starting afresh would bring back the pages that it withdrew.
fn first_manifest(folder: Path) -> Manifest {
  if io.list_names(folder).any(name => is_segment_name(name) and name != segment_name(1)) {
    fail DamagedManifest { file: "{manifest_path(folder)}" }
  }

  Manifest {}
}

// Clears up after a command that was cut short. The manifest that it saved may not be durable yet,
// and has to be before the files that it replaced are removed.
fn Editor.recover(folder: Path, take lock: io.Lock, take manifest: Manifest) -> Editor {
  claim if succeeds { identical(result.manifest, old manifest) }

  io.sync(folder)
  remove_unlisted(folder, manifest)
  Editor { folder, lock, manifest }
}

// The lock keeps the files in place, so they needn't be held. But a command that adds one holds
// them, as a search does, so that it fails before the index has more than a search could open.
pub fn Editor.open_index(self, access: Access) -> Index {
  open_listed(@folder, @manifest, access, :exact)
}

// Writes a segment with what `fill` adds. It isn't part of the index until it's committed.
pub fn Editor.write<E>(self, fill: fn(edit segment.Writer) fails E | io.Error) -> SegmentFile {
  claim if succeeds { last write_segment returned root and result.root == root }

  // No number is used twice, so a search that has an old manifest can't open a newer file.
  number = (@manifest.files.last()?.number else 0) + 1
  SegmentFile { number, root: write_segment(segment_path(@folder, number), fill) }
}

// Keeps the oldest `kept` segments, and replaces any others with the one that was just written.
pub fn Editor.commit(take self, kept: Size, file: SegmentFile) {
  claim before remove_unlisted(_, listed) { save_manifest(_, listed) returned _ }
  claim if succeeds { save_manifest returned _ }
  claim before save_manifest(_, saved) {
    saved.withdrawn == @manifest.withdrawn
      and saved.tagged == @manifest.tagged
      and saved.files.size == kept + 1
      and saved.files[..kept] == @manifest.files[..kept]
      and saved.files[kept] == file
  }

  manifest = Manifest { ..@manifest, files: @manifest.files[..kept] + [file] }
  save_manifest(@folder, manifest)
  remove_unlisted(@folder, manifest)
}

pub fn Editor.save_lists(take self) { save_manifest(@folder, @manifest) }

fn write_segment<E>(path: Path, fill: fn(edit segment.Writer) fails E | io.Error) -> Chunk {
  var writer = segment.Writer.create(path)
  {
    fill(edit writer)
    root = writer.finish()
    io.sync_parent(path)
    root
  } catch e {
    // Give a full disk its space back. If this fails too, the next change removes the file.
    io.remove(path) catch _ {}
    fail e
  }
}

fn remove_unlisted(folder: Path, manifest: Manifest) {
  listed = Set.of(manifest.files.map(file => segment_name(file.number)))
  for name in io.list_names(folder) {
    if is_segment_name(name) and not listed.has(name) { io.remove("{folder}/{name}") }
  }
}
