// One stack at two extremes: a million frames, and below them an array of a million pointers. Each
// of those leads to a frame's dead slot, which points back at the pointer.
import stackfreeze { Frame, Freezer, Layout, Slot }

const count = 1_000_000

fn stack_at(address: u64) -> List<u8> {
  var stack = List<u8>()
  for i in 0..count { stack.put_le64(address + u64(8 * (count + i))) }
  for i in 0..count { stack.put_le64(address + u64(8 * i)) }
  stack
}

fn main() -> u8 {
  var freezer = Freezer.new()
  link = Slot { offset: 0, size: 8, pointers: [0], is_live: false }
  small = freezer.add_layout(Layout { size: 8, slots: [link] })
  large =
    freezer.add_layout(Layout { size: 8 * count, slots: [Slot { ..link, count, is_live: true }] })

  (from, to) = (u64(0x1000), u64(0x7f00_0000_0000))
  var frames: List<Frame> = [Frame { layout: large, address: from }]
  for i in 0..count {
    frames.push(Frame { layout: small, address: from + u64(8 * (count + i)) })
  }

  block = freezer.freeze(stack_at(from), from, frames)
  var stack = List.filled(block.room().size, u8(0))
  _ = freezer.thaw(block, edit stack, to)
  if stack == stack_at(to) { 0 } else { 1 }
}
