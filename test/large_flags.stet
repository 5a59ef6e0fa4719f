// Flags at full size: a list of four million pointers with 16 flag bits, each to itself. It's
// thawed at the highest address that those allow its stack, and then refused one word higher.
import stackfreeze { Frame, Freezer, Layout, Length, Slot }

const count = 4_000_000
const frame_size = 8 + 8 * count
const old_address: u64 = 0x1000
const limit: u64 = 1 << 48

// The frame as it is at `address`, with 0xee in every byte that isn't in use.
fn frame_at(address: u64, length: Int) -> List<u8> {
  var frame = List.filled(frame_size, u8(0xee))
  frame.store_le64(0, u64(length))
  for i in 1..=length {
    frame.store_le64(8 * i, (u64(i) <<% 48) | (address + u64(8 * i + 7)))
  }

  frame
}

fn main() -> u8 {
  var freezer = Freezer.new()
  list = Slot {
    offset: 8,
    size: 8,
    count,
    pointers: [0],
    is_live: true,
    length: Length { offset: 0, width: 8 },
    flag_bits: 16,
  }

  layout = Layout { size: frame_size, slots: [Slot { offset: 0, size: 8, is_live: true }, list] }
  frames = [Frame { layout: freezer.add_layout(layout), address: old_address }]

  // If unused items took any time, the million thaws of a short list would never end.
  for (length, thaw_count) in [(count, 1), (1, 1_000_000)] {
    block = freezer.freeze(frame_at(old_address, length), old_address, frames)
    highest = limit - u64(frame_size + 8)
    var memory = List.filled(frame_size, u8(0xee))
    for _ in 0..thaw_count { _ = freezer.thaw(block, edit memory, highest) }

    too_high = some(freezer.thaw(block, edit memory, highest + 8)) catch :bad_stack_address { none }
    if too_high is not none or memory != frame_at(highest, length) { return 1 }
  }

  0
}
