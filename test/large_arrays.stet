// Lengths and tags at their extremes, in one frame: a list of four million unions with 65,536
// cases, and 100,000 small arrays that share one length. Each union leads to one of those arrays.
import stackfreeze { Case, Frame, Freezer, Layout, Length, Slot, Tag }

const item_count = 4_000_000
const item_size = 10
const case_count = 65_536
const array_count = 100_000
const items_at = 16
const arrays_at = items_at + item_count * item_size
const frame_size = arrays_at + 2 * array_count
const old_address: u64 = 0x1000
const new_address: u64 = 0x7f00_0000_0000

// An item's word is a pointer if its tag is odd, and otherwise an integer.
fn frame_layout() -> Layout {
  cases = List.filled_by(case_count, i => Case {
    value: u64(i),
    size: 8,
    pointers: if i % 2 == 1 { [0] } else { [] },
  })

  unions = Slot {
    offset: items_at,
    size: item_size,
    count: item_count,
    is_live: true,
    length: Length { offset: 0, width: 8 },
    tag: Tag { offset: 8, width: 2, cases },
  }

  lengths = List.filled_by(2, i => Slot { offset: 8 * i, size: 8, is_live: false })
  arrays = List.filled_by(array_count, i => Slot {
    offset: arrays_at + 2 * i,
    size: 1,
    count: 2,
    is_live: false,
    length: Length { offset: 8, width: 8 },
  })

  Layout { size: frame_size, slots: arrays + lengths + [unions] }
}

// The frame as it is at `address`, with `unused` in every byte that isn't in use.
fn frame_at(address: u64, length: Int, unused: u8) -> List<u8> {
  var frame = List.filled(frame_size, unused)
  frame.store_le64(0, u64(length))
  for i in 0..length {
    base = if i % 2 == 1 { address } else { old_address }
    frame.store_le64(items_at + i * item_size, base + u64(arrays_at + i % (2 * array_count)))
    frame.store_le16(items_at + i * item_size + 8, u16(i % case_count))
  }

  // Only a pointer keeps the small arrays, and the first is in the second item.
  if length > 1 {
    frame.store_le64(8, 1)
    for i in 0..array_count { frame[arrays_at + 2 * i] = u8(i % 100) }
  }

  frame
}

fn main() -> u8 {
  var freezer = Freezer.new()
  frames = [Frame { layout: freezer.add_layout(frame_layout()), address: old_address }]

  // If unused items took any time, the million moves of a short list would never end.
  for (length, move_count) in [(item_count, 1), (1, 1_000_000)] {
    stack = frame_at(old_address, length, unused: 0x10)
    var memory = List.filled(frame_size, u8(0xee))
    for _ in 0..move_count {
      _ = freezer.thaw(freezer.freeze(stack, old_address, frames), edit memory, new_address)
    }

    if memory != frame_at(new_address, length, unused: 0xee) { return 1 }
  }

  0
}
