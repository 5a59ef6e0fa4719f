// Helpers that move one frame from the start of 8,192 bytes, at 0x1000 by default, to 0x9000.
import stackfreeze { Block, Frame, Freezer, Layout, LayoutId, Slot }

pub const stack_size = 8192

pub fn number(offset: Size, is_live: Bool = true) -> Slot { Slot { offset, size: 8, is_live } }

pub fn pointer(offset: Size) -> Slot { Slot { ..number(offset), pointers: [0] } }

pub fn cursor(offset: Size) -> Slot { Slot { ..number(offset), cursors: [0] } }

// A stack with a word at each of these offsets. Its other bytes are from 1 to 200.
pub fn stack_with(words: [(Int, u64)]) -> List<u8> {
  with_words(List.filled_by(stack_size, i => u8(1 + i % 200)), words)
}

fn with_words(take bytes: List<u8>, words: [(Int, u64)]) -> List<u8> {
  for (at, word) in words { bytes.store_le64(at, word) }
  bytes
}

pub fn freezer_with(layout: Layout) -> Freezer {
  var freezer = Freezer.new()
  _ = freezer.add_layout(layout)
  freezer
}

pub fn frozen(layout: Layout, stack: [u8], address: u64 = 0x1000) -> Block {
  var freezer = freezer_with(layout)
  freezer.freeze(stack, address, [Frame { layout: LayoutId(0), address }])
}

// Expects a thaw to write just the bytes in the `written` ranges, which include both their ends.
// They're as they were in `stack`, apart from the `changed` words.
pub fn expect_moved(
  layout: Layout,
  stack: [u8],
  written: [(Int, Int)],
  changed: [(Int, u64)] = [],
  from: u64 = 0x1000,
) {
  // The second filling shows a write of the first one's own byte.
  for filling in [u8(0xee), 0x11] {
    var memory = List.filled(stack_size, filling), expected = copy memory
    _ = freezer_with(layout).thaw(frozen(layout, stack, from), edit memory, 0x9000)
    for (first, last) in written { expected[first..last + 1].copy_from(stack[first..last + 1]) }
    expect memory == with_words(expected, changed)
  }
}
