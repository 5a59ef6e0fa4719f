// A freezer holds at most 4 MB more after a freeze than it did with its layouts alone. That's tried
// with every way that a stack can be large, at many sizes, and whether or not it's accepted.
import random
import runtime
import stackfreeze { Case, Frame, Freezer, Layout, LayoutId, Length, Slot, Tag }
import tasks

const most_held = 4_000_000
const address: u64 = 0x1000
const slots_per_frame = 100

// What there's a large number of in a stack.
type Shape = cursors | frames | bytes | dead_slots | unions

// A frame that's out of order is found before anything is saved, and a stray pointer after much is.
type Ending = accepted | out_of_order | stray_pointer

data Load { shape: Shape, count: Size, ending: Ending = :accepted }

fn number(offset: Size, is_live: Bool = true) -> Slot { Slot { offset, size: 8, is_live } }

fn repeated(byte: Slot) -> Layout {
  slots = List.filled_by(slots_per_frame, offset => Slot { ..byte, offset })
  Layout { size: slots_per_frame, slots, alignment: 1 }
}

fn Load.layout(self) -> Layout {
  match @shape {
    :cursors => {
      length = Length { offset: 0, width: 8 }
      array = Slot { ..number(24), count: @count, cursors: [0], length }
      Layout { size: array.end(), slots: [number(0), number(8, false), number(16, false), array] }
    }
    :frames => Layout { size: 16, slots: [number(0), number(8)] }
    :bytes => Layout { size: @count, slots: [Slot { offset: 0, size: @count, is_live: true }] }
    :dead_slots => repeated(Slot { offset: 0, size: 1, is_live: false })
    :unions => {
      tag = Tag { offset: 0, width: 1, cases: [Case { value: 0, size: 0 }] }
      repeated(Slot { offset: 0, size: 1, is_live: true, tag })
    }
  }
}

fn Load.frame_count(self) -> Size {
  match @shape {
    :cursors | :bytes => 1
    :frames => @count
    :dead_slots | :unions => @count / slots_per_frame
  }
}

// Its dead pointer is saved by itself, and so is judged after every live slot.
const last_layout = Layout {
  size: 24,
  slots: [Slot { ..number(0), pointers: [0] }, Slot { ..number(8, false), pointers: [0] }],
  alignment: 1,
}

// Freezes the load's stack, and drops it and the block.
fn Load.freeze(self, edit freezer: Freezer, layout: LayoutId, last: LayoutId) -> Ending {
  (size, count) = (@layout().size, @frame_count())
  var frames = List.filled_by(count, i => Frame { layout, address: address + u64(size * i) })
  var stack = List.filled(size * count, u8(0))
  if @shape is :cursors {
    stack.store_le64(0, u64(@count))
    for i in 0..@count { stack.store_le64(24 + 8 * i, address + 16) }
  }

  end = address + u64(stack.size)
  match @ending {
    :accepted => {}
    :out_of_order => frames.push(frames[0])
    :stray_pointer => {
      frames.push(Frame { layout: last, address: end })
      for word in [end + 8, end + 16, 0] { stack.put_le64(word) }
    }
  }

  _ = freezer.freeze(stack, address, frames) catch e {
    return match e {
      :frame_out_of_order(_) => :out_of_order
      :stray_pointer(_) => :stray_pointer
      else => panic("the stack has no other fault")
    }
  }

  :accepted
}

// This counts a list's spare room. The process's size would also count what the runtime has cached.
fn memory_left() -> Int { runtime.read(:memory_left) else panic("main sets a limit") }

// Whether one freezer takes these loads in turn, and stays small after each.
fn stays_small(loads: [Load]) -> Bool {
  var freezer = Freezer.new()
  ids = loads.map(load => freezer.add_layout(load.layout()))
  last = freezer.add_layout(last_layout)
  before = memory_left()
  for i, load in loads {
    ending = load.freeze(edit freezer, ids[i], last)
    held = before - memory_left()
    if ending != load.ending or held > most_held {
      Console.print("{load} ended as {ending}, and left {held.with_commas()} bytes")
      return false
    }
  }

  // This use keeps the freezer from being freed before it's measured.
  _ = freezer.freeze([], address, [])
  true
}

fn runs() -> List<List<Load>> {
  var runs: List<List<Load>> = [
    [Load { shape: :cursors, count: 4_000_000 }],
    [Load { shape: :frames, count: 1_000_000 }],
    [Load { shape: :frames, count: 1_000_000, ending: :out_of_order }],
    [Load { shape: :bytes, count: 20_000_000 }],
    [Load { shape: :dead_slots, count: 20_000_000 }],
    [Load { shape: :unions, count: 1_000_000, ending: :stray_pointer }],
  ]

  // What's left by several freezes can add up, where each would be small enough alone.
  var rng = random.new(1)
  for _ in 0..40 {
    runs.push(List.filled_by(30, _ => Load {
      shape: Shape.all[rng.below(Shape.all.size)],
      count: 100 + rng.below(1 << rng.between(12, 21)),
      ending: Ending.all[rng.below(Ending.all.size)],
    }))
  }

  runs
}

fn main() -> u8 {
  limits = tasks.Limits { memory: 4 << 30 }
  failures = tasks.isolated(limits: limits, () => runs().count(loads => not stays_small(loads)))
  if failures == 0 { 0 } else { 1 }
}
