// Random layouts and stacks, which are made to be awkward.
import random { Rng }
import stackfreeze { Block, Case, Frame, Freezer, Layout, LayoutId, Length, Slot, Tag }
import ./model { Field, Object, PlacedFrame, Task }

// The layouts that a program's tasks share, and a freezer that has been given them.
pub data Program { layouts: List<Layout>, ids: List<LayoutId>, freezer: Freezer }

pub fn Program.new(layouts: [Layout]) -> Program {
  var freezer = Freezer.new()
  ids = layouts.map(layout => freezer.add_layout(layout))
  Program { layouts, ids, freezer }
}

pub fn Program.frames_of(self, task: Task) -> List<Frame> {
  task.frames.map(frame => Frame {
    layout: @ids[@layouts.find(frame.layout) else panic("a task uses only these layouts")],
    address: frame.address,
  })
}

pub fn Program.freeze(edit self, task: Task) -> Block {
  frames = @frames_of(task)
  @freezer.freeze(task.stack, task.address, frames)
}

pub fn pick<T: Copy>(edit rng: Rng, choices: [T]) -> T { choices[rng.below(choices.size)] }

// Gaps are mostly 0, so that things touch, and otherwise odd sizes too, so that they're unaligned.
pub fn random_gap(edit rng: Rng) -> Size {
  pick(edit rng, [0, 0, 0, 0, 0, 0, 1, 3, 4, 7, 8, 9, 17])
}

fn random_slot(edit rng: Rng, offset: Size) -> Slot {
  var slot = Slot { offset, size: random_gap(edit rng), is_live: rng.chance(0.35) }
  for _ in 0..rng.below(3) {
    if rng.chance(0.3) { slot.cursors.push(slot.size) } else { slot.pointers.push(slot.size) }
    slot.size += 8 + random_gap(edit rng)
  }

  if slot.size == 0 { slot.size = 1 + rng.below(pick(edit rng, [8, 40, 150])) }
  slot.count = pick(edit rng, [1, 1, 1, 2, 3])
  rng.shuffle(edit slot.pointers)
  slot
}

// The tag may be before, inside, across the end of or after a case's bytes.
fn random_union(edit rng: Rng, offset: Size) -> Slot {
  width: Size = pick(edit rng, [1, 2, 4, 8])
  size = width + rng.below(40)
  var tag = Tag { offset: rng.below(size - width + 1), width, cases: [] }
  highest = u64.max_value() >> (64 - 8 * width)
  for value in rng.sample([0, 1, 2, highest / 2 + 1, highest], 1 + rng.below(4)) {
    var case = Case { value, size: pick(edit rng, [0, size, size, rng.below(size + 1)]) }
    var at = random_gap(edit rng)
    while at + 8 <= case.size {
      if at + 8 <= tag.offset or at >= tag.offset + width {
        if rng.chance(0.3) {
          case.cursors.push(at)
        } else if rng.chance(0.7) {
          case.pointers.push(at)
        }
      }

      at += 8 + random_gap(edit rng)
    }

    rng.shuffle(edit case.pointers)
    tag.cases.push(case)
  }

  Slot { offset, size, count: pick(edit rng, [1, 1, 2, 4]), is_live: rng.chance(0.25), tag }
}

// Gives lengths to some of the slots in the first half of the list, in slots of the second.
fn add_lengths(edit rng: Rng, edit slots: [Slot]) {
  holders = slots[slots.size / 2..].filter(slot => slot.tag is none)
  if holders.is_empty() { return }

  var lengths = List<Length>()
  for edit array in slots[..slots.size / 2] {
    holder = pick(edit rng, holders)
    width: Size = pick(edit rng, [1, 2, 4, 8])
    at = rng.below(holder.size * holder.count)
    is_plain = at + width <= holder.size * holder.count and every byte in at..at + width {
      (holder.pointers + holder.cursors).all(word => not word <= byte % holder.size < word + 8)
    }

    if is_plain { lengths.push(Length { offset: holder.offset + at, width }) }
    if not lengths.is_empty() and rng.chance(0.7) { array.length = pick(edit rng, lengths) }
  }
}

// Only if it `varies` does it have lengths and tags.
fn random_layout(edit rng: Rng, varies: Bool) -> Layout {
  var slots = List<Slot>(), size = random_gap(edit rng)
  for _ in 0..rng.below(pick(edit rng, [4, 6, 14])) {
    is_union = varies and rng.chance(0.3)
    slot = if is_union { random_union(edit rng, size) } else { random_slot(edit rng, size) }
    size += slot.size * slot.count + random_gap(edit rng)
    slots.push(slot)
  }

  rng.shuffle(edit slots)
  if varies {
    add_lengths(edit rng, edit slots)
    rng.shuffle(edit slots)
  }

  Layout { size, slots, alignment: pick(edit rng, [1, 1, 8, 16, 64]) }
}

// A program with four layouts. If it `has_flags`, most slots have flag bits.
pub fn random_program(edit rng: Rng, varies: Bool, has_flags: Bool) -> Program {
  var layouts = List.filled_by(4, _ => random_layout(edit rng, varies))
  if has_flags {
    for edit layout in layouts {
      for edit slot in layout.slots { slot.flag_bits = pick(edit rng, [0, 8, 16, rng.below(17)]) }
    }
  }

  Program.new(layouts)
}

// Returns an aligned address for `size` bytes, which is often at one end of what pointers with this
// many flag bits can address. With flags, the bytes sometimes reach such a limit, or are far above.
pub fn random_address(edit rng: Rng, size: Int, alignment: Int, flag_bits: Int) -> u64 {
  if flag_bits > 0 and rng.chance(0.1) {
    limit = u64(1) << pick(edit rng, [64 - flag_bits, 48, 56, 48 + rng.below(16)])
    across = limit - u64(rng.below(size + 1))
    address = pick(edit rng, [limit - u64(size), across, u64.max_value() - u64(size)])
    return address.round_down(u64(alignment))
  }

  highest = (u64.max_value() >> flag_bits) - u64(size)
  address = pick(edit rng, [u64(alignment), highest, 0x7ffe_0000_0000 + u64(rng.below(4096))])
  address.round_down(u64(alignment))
}

fn random_target(edit rng: Rng, task: Task, objects: [Object], is_cursor: Bool) -> u64 {
  object = pick(edit rng, objects)
  match rng.below(60) {
    0 => task.address + u64(rng.below(task.stack.size + 1))
    1..=4 => pick(edit rng, [task.address - 1, task.address + u64(task.stack.size)])
    5..=14 => 0
    15..=24 => rng.next() >> rng.below(48)
    25..=34 => object.start
    35..=44 => if is_cursor { object.end } else { object.end - 1 }
    else => object.start + u64(rng.below(Int(object.end - object.start)))
  }
}

pub fn with_random_flags(edit rng: Rng, field: Field, target: u64) -> u64 {
  if field.flag_bits == 0 { return target }
  bits = pick(edit rng, [0, u64.max_value(), rng.next()])
  (bits ^ field.address_in(bits)) | field.address_in(target)
}

// Gives a frame's slots lengths and tags that are mostly sound, and less often in dead slots.
fn set_lengths_and_tags(edit rng: Rng, edit frame: [u8], layout: Layout) {
  for slot in layout.slots {
    odds = if slot.is_live { 0.01 } else { 0.06 }
    if slot.length is some(length) {
      value = if rng.chance(odds) { slot.count + 1 } else { rng.below(slot.count + 1) }
      store(edit frame[length.offset..], u64(value), length.width)
    }

    tag = slot.tag else continue
    for item in 0..slot.count {
      value = if rng.chance(odds) { rng.next() } else { pick(edit rng, tag.cases).value }
      store(edit frame[slot.offset + item * slot.size + tag.offset..], value, tag.width)
    }
  }
}

fn store(edit bytes: [u8], value: u64, width: Int) {
  bytes[..width].copy_from(value.le_bytes()[..width])
}

pub fn random_task(edit rng: Rng, layouts: [Layout]) -> Task {
  // The frames are first placed from the address 0, and then moved up together.
  start = u64(random_gap(edit rng))
  var frames = List<PlacedFrame>(), end = start
  for _ in 0..rng.below(pick(edit rng, [4, 6, 12])) {
    layout = pick(edit rng, layouts)
    address = end.round_up(u64(layout.alignment))
    end = address + u64(layout.size + random_gap(edit rng))
    frames.push(PlacedFrame { layout, address })
  }

  flag_bits = Task { address: 0, stack: [], frames }.flag_bits()
  base = random_address(edit rng, Int(end), 64, flag_bits)
  for edit frame in frames { frame.address += base }
  var task = Task { address: base + start, stack: rng.bytes(Int(end - start)), frames }

  // Integers that look like stack addresses go everywhere, and then the lengths, the tags and the
  // real pointers over them.
  objects = task.objects()
  for object in objects {
    for at in Int(object.start - task.address)..Int(object.end - task.address) - 7 by 16 {
      task.stack.store_le64(at, pick(edit rng, objects).start)
    }
  }

  for frame in frames {
    set_lengths_and_tags(
      edit rng,
      edit task.stack[Int(frame.address - task.address)..],
      frame.layout,
    )
  }

  for object in task.objects() {
    for field in object.fields {
      target = random_target(edit rng, task, objects, field.is_cursor)
      word = with_random_flags(edit rng, field, target)
      task.stack.store_le64(Int(field.address - task.address), word)
    }
  }

  task
}
