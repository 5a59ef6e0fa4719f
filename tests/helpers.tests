// What the tests of the public calls share. Unless a test says otherwise, a task is one frame at
// the start of 8,192 bytes at 0x1000, and is thawed at 0x9000, over bytes that are all 0xee.
import stackfreeze { Block, Frame, Freezer, Layout, LayoutId, Slot }

pub const stack_size = 8192

// ## Slots and stacks

pub fn number(offset: Size, is_live: Bool = true) -> Slot { Slot { offset, size: 8, is_live } }

pub fn pointer(offset: Size, is_live: Bool = true) -> Slot {
  Slot { ..number(offset, is_live), pointers: [0] }
}

pub fn cursor(offset: Size, is_live: Bool = true) -> Slot {
  Slot { ..number(offset, is_live), cursors: [0] }
}

pub fn bytes_of(words: [u64]) -> List<u8> { words.flat_map(word => word.le_bytes().list()) }

// A stack with a word at each of these offsets. Its other bytes are from 1 to 200.
pub fn stack_with(words: [(Int, u64)]) -> List<u8> {
  with_words(List.filled_by(stack_size, i => u8(1 + i % 200)), words)
}

fn with_words(take bytes: List<u8>, words: [(Int, u64)]) -> List<u8> {
  for (at, word) in words { bytes.store_le64(at, word) }
  bytes
}

// ## Moving a frame

pub fn freezer_with(layout: Layout) -> Freezer {
  var freezer = Freezer.new()
  _ = freezer.add_layout(layout)
  freezer
}

pub fn frozen(layout: Layout, stack: [u8], address: u64 = 0x1000) -> Block {
  var freezer = freezer_with(layout)
  freezer.freeze(stack, address, [Frame { layout: LayoutId(0), address }])
}

// Thaws a block, and if that's refused, expects nothing to have been written.
pub fn checked_thaw(
  freezer: Freezer,
  block: Block,
  edit memory: [u8],
  address: u64,
) -> List<Frame> {
  before = copy memory
  freezer.thaw(block, edit memory, address) catch e {
    expect memory == before
    fail e
  }
}

// Returns what a thaw leaves in new memory.
pub fn thawed(
  freezer: Freezer,
  block: Block,
  address: u64 = 0x9000,
  size: Size = stack_size,
  filling: u8 = 0xee,
) -> List<u8> {
  var memory = List.filled(size, filling)
  _ = checked_thaw(freezer, block, edit memory, address)
  memory
}

// Returns what a frame's move leaves in new memory that's as large as its stack.
pub fn moved(
  layout: Layout,
  stack: [u8],
  from: u64 = 0x1000,
  to: u64 = 0x9000,
  filling: u8 = 0xee,
) -> List<u8> {
  thawed(freezer_with(layout), frozen(layout, stack, from), to, stack.size, filling)
}

// ## What a move should leave

// New memory with just the stack's bytes in the `written` ranges, which include both their ends,
// and then the `changed` words.
pub fn memory_with(
  stack: [u8],
  written: [(Int, Int)],
  changed: [(Int, u64)] = [],
  filling: u8 = 0xee,
) -> List<u8> {
  var memory = List.filled(stack.size, filling)
  for (first, last) in written { memory[first..last + 1].copy_from(stack[first..last + 1]) }
  with_words(memory, changed)
}

pub fn expect_moved(
  layout: Layout,
  stack: [u8],
  written: [(Int, Int)],
  changed: [(Int, u64)] = [],
  from: u64 = 0x1000,
) {
  // The second filling shows a write of the first one's own byte.
  for filling in [u8(0xee), 0x11] {
    expect moved(layout, stack, from, filling: filling)
      == memory_with(stack, written, changed, filling)
  }
}
