// A frozen stack. Its bytes are, in order:
//
//   - the room that the frames need, their alignment as a power of two, and how many there are
//   - for each frame, its layout and the gap before it
//   - four bytes of a hash of those layouts
//   - for each frame, its slots that are live and fixed: first their plain bytes, and then their
//     pointers, each with its flags
//   - for each other slot that's kept, its frame, its index, and its contents likewise
//
// The contents of a slot with a length or a tag are the number of items in use, and then each of
// those. A tagged item begins with its case's position in order of value. For a stale item with an
// unknown tag, that's the number of cases, and nothing follows it.
//
// Positions count from the origin, which is the first frame's address rounded down to the
// strictest alignment of any frame. So if the origin is aligned, then every frame is.
import ./coding { both_appear, number_bytes, put_number, read_number }
import ./format { Contents, header_bytes, room_is_sound, sections_appear }
import ./task { Object, Task }

pub type LayoutId = distinct Int

// One frame of a stack. Its address is that of its lowest byte.
pub data Frame { layout: LayoutId, address: u64 }

// What a block needs of the memory that it's thawed into.
pub data Room { size: Int, alignment: Size }

pub data Header { room: Room, frame_count: Size }

// Only proofs see `contents`, which takes no memory.
pub type Block {
  internal readonly bytes: List<u8>,
  internal readonly contents: ProofOnly<Contents>,
}
  claim @contents.is_complete() and @bytes == @contents.bytes()

internal fn Block.new(take bytes: List<u8>, contents: ProofOnly<Contents>) -> Block {
  proved require contents.is_complete() and bytes == contents.bytes()
  claim identical(result.contents, contents)

  Block { bytes, contents }
}

// The task that was frozen, as it then was.
pub spec fn Block.task(self) -> Task { @contents.task }

// Whether the block holds this object of that task.
pub spec fn Block.keeps(self, object: Object) -> Bool {
  @task().is_kept(@contents.kept_alone, object)
}

// The number of bytes that the block holds.
pub fn Block.size(self) -> Size { @bytes.size }

pub fn Block.room(self) -> Room {
  claim never panics
  claim u64(result.alignment).is_power_of_two()
  claim result.size == @task().room_size() and result.alignment == @task().alignment()

  var at = 0
  @read_header(edit at).room
}

pub fn put_header(edit out: List<u8>, header: Header) {
  proved require header.room.size >= 0
  claim out
    == old out
      + number_bytes(header.room.size)
      + number_bytes(u64(header.room.alignment).trailing_zeros())
      + number_bytes(header.frame_count)

  put_number(edit out, header.room.size)
  put_number(edit out, u64(header.room.alignment).trailing_zeros())
  put_number(edit out, header.frame_count)
}

internal fn Block.read_header(self, edit at: Int) -> Header {
  spec task = @task()

  proved require at == 0
  claim result.room.size == task.room_size() and result.room.alignment == task.alignment()
  claim result.frame_count == task.frames.size and at == header_bytes(task).size
  claim result.room.alignment.is_power_of_two()

  proof {
    sections_appear(@contents, @bytes)
    room_is_sound(@contents)
    first = number_bytes(task.room_size())
    second = number_bytes(u64.wrap(task.alignment()).trailing_zeros())
    both_appear(@bytes, first + second, number_bytes(task.frames.size), 0)
    both_appear(@bytes, first, second, 0)
    unfold header_bytes(task)
  }

  size = read_number(@bytes, edit at)
  alignment = 1 << read_number(@bytes, edit at)
  Header { room: Room { size, alignment }, frame_count: read_number(@bytes, edit at) }
}

const hash_multiplier: u32 = 0x9e37_79b1

// Adds one frame's layout to the hash, which starts at 0.
pub fn add_to_hash(hash: u32, fingerprint: u32) -> u32 {
  ((hash ^ fingerprint) *% hash_multiplier).rotate_left(15)
}

// Another layout gives another hash, and the layouts that follow it can't hide that.
pub proof fn hash_keeps_difference(hash: u32, other_hash: u32, layout: u32, other_layout: u32) {
  claim if (hash != other_hash) != (layout != other_layout) {
    add_to_hash(hash, layout) != add_to_hash(other_hash, other_layout)
  }

  (a, b) = (hash ^ layout, other_hash ^ other_layout)
  prove if (hash != other_hash) != (layout != other_layout) { a != b }
  products_differ(a, b)
}

proof fn products_differ(a: u32, b: u32) {
  claim if a != b { a *% hash_multiplier != b *% hash_multiplier }

  // The multiplier is odd, so it has an inverse, which gives the first number back.
  prove a *% hash_multiplier *% 0x0e8b_2f51 == a

  // The same inverse gives the second back, so equal products would mean equal numbers.
  prove b *% hash_multiplier *% 0x0e8b_2f51 == b
}
