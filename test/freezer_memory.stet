// A freezer holds at most 4 MB more after a freeze than it did with its layouts alone.
import runtime
import stackfreeze { Frame, Freezer, Layout, LayoutId, Length, Slot }
import tasks

const most_held = 4_000_000
const address: u64 = 0x1000

// What there's a large number of in a stack.
type Shape = cursors | frames

data Load { shape: Shape, count: Size, is_refused: Bool = false }

fn number(offset: Size, is_live: Bool = true) -> Slot { Slot { offset, size: 8, is_live } }

fn Load.layout(self) -> Layout {
  match @shape {
    :cursors => {
      length = Length { offset: 0, width: 8 }
      array = Slot { ..number(24), count: @count, cursors: [0], length }
      Layout { size: array.end(), slots: [number(0), number(8, false), number(16, false), array] }
    }
    :frames => Layout { size: 16, slots: [number(0), number(8)] }
  }
}

// Freezes the load's stack, and drops it and the block. Returns whether it was refused.
fn Load.freeze(self, edit freezer: Freezer, layout: LayoutId) -> Bool {
  size = @layout().size
  frame_count = if @shape is :frames { @count } else { 1 }
  var frames = List.filled_by(frame_count, i => Frame { layout, address: address + u64(size * i) })
  var stack = List.filled(size * frame_count, u8(0))
  if @shape is :cursors {
    stack.store_le64(0, u64(@count))
    for i in 0..@count { stack.store_le64(24 + 8 * i, address + 16) }
  }

  if @is_refused { frames[frame_count - 1].address = address }
  _ = freezer.freeze(stack, address, frames) catch _ { return true }
  false
}

// This counts a list's spare room. The process's size would also count what the runtime has cached.
fn memory_left() -> Int { runtime.read(:memory_left) else panic("main sets a limit") }

fn is_given_back(load: Load) -> Bool {
  var freezer = Freezer.new()
  layout = freezer.add_layout(load.layout())
  before = memory_left()
  is_refused = load.freeze(edit freezer, layout)
  held = before - memory_left()

  // This use keeps the freezer from being freed before it's measured.
  _ = freezer.freeze([], address, [])
  Console.print("{load} left {held.with_commas()} bytes")
  is_refused == load.is_refused and held <= most_held
}

fn main() -> u8 {
  loads = [
    Load { shape: :cursors, count: 4_000_000 },
    Load { shape: :frames, count: 1_000_000 },
    Load { shape: :frames, count: 1_000_000, is_refused: true },
  ]

  limits = tasks.Limits { memory: 4 << 30 }
  failures = tasks.isolated(limits: limits, () => loads.count(load => not is_given_back(load)))
  if failures == 0 { 0 } else { 1 }
}
