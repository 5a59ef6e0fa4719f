// Times a million freezes and thaws, of stacks that vary too much for the processor to learn them.
import random { Rng }
import stackfreeze { Frame, Freezer, Layout, LayoutId, Slot }

const task_count = 1_000_000
const sample_count = 2048
const frames_per_task = 8
const old_address: u64 = 0x7ffc_0000_0000
const new_address: u64 = 0x5500_0000_0000

data Sample { stack: List<u8>, frames: List<Frame> }

fn random_slot(edit rng: Rng, offset: Size) -> Slot {
  is_live = rng.chance(0.6)
  match rng.below(10) {
    0..=2 => Slot { offset, size: 8, is_live }
    3 => Slot { offset, size: 4, is_live }
    4..=6 => Slot { offset, size: 8, pointers: [0], is_live }
    7..=8 => Slot { offset, size: 16 + 8 * rng.below(4), pointers: [8], is_live }
    else => Slot { offset, size: 1, count: 32 << rng.below(5), is_live: false }
  }
}

fn random_layout(edit rng: Rng) -> Layout {
  var slots = List<Slot>(), size: Size = 0
  for _ in 0..rng.between(3, 10) {
    slot = random_slot(edit rng, size)
    size += (slot.size * slot.count).round_up(8)
    slots.push(slot)
  }

  Layout { size: size.round_up(16), slots, alignment: 16 }
}

// About half of the pointers lead into the stack, and the rest are null or lead to a heap.
fn random_sample(edit rng: Rng, layouts: [(LayoutId, Layout)]) -> Sample {
  var frames = List<Frame>(), slots = List<Slot>(), size: Size = 0
  for (id, layout) in rng.sample(layouts, frames_per_task) {
    frames.push(Frame { layout: id, address: old_address + u64(size) })
    for slot in layout.slots { slots.push(Slot { ..slot, offset: size + slot.offset }) }
    size += layout.size
  }

  var stack = rng.bytes(size)
  for slot in slots {
    for offset in slot.pointers {
      target = slots[rng.below(slots.size)]
      stack.store_le64(slot.offset + offset, match rng.below(6) {
        0 => 0
        1..=2 => 0x6000_0000_0000 + u64(rng.below(1 << 32))
        else => old_address + u64(target.offset + rng.below(target.size * target.count))
      })
    }
  }

  Sample { stack, frames }
}

fn report(what: Str, start: MonotonicTime) {
  Log.line("{what}: {(Clock.monotonic() - start).micros() * 1000 / task_count} ns a task")
}

fn main() {
  var rng = random.new(1), freezer = Freezer.new()
  layouts = List.filled_by(200, _ => {
    layout = random_layout(edit rng)
    (freezer.add_layout(layout), layout)
  })

  samples = List.filled_by(sample_count, _ => random_sample(edit rng, layouts))

  // A task that's frozen has just been running, so each is first copied to a stack that's in cache.
  var stack = List.filled(64 * 1024, u8(0)), start = Clock.monotonic()
  blocks = List.filled_by(task_count, task => {
    sample = samples[task % sample_count]
    stack[..sample.stack.size].copy_from(sample.stack)
    freezer.freeze(stack, old_address, sample.frames)
  })

  report("freeze", start)

  var checksum = u64(0)
  start = Clock.monotonic()
  for block in blocks {
    _ = freezer.thaw(block, edit stack, new_address)
    checksum +%= stack.load_le64(0)
  }

  report("thaw", start)

  frame_bytes = samples.sum(sample => sample.stack.size) / sample_count
  block_bytes = blocks.sum(block => block.size()) / task_count
  Console.print(
    "{frame_bytes} bytes of frames became {block_bytes}, with checksum {checksum.hex(16)}"
  )
}
