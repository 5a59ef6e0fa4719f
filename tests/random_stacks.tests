// Compares the package with the model, on stacks that are made to be awkward.
import random { Rng }
import stackfreeze { Block, Case, Frame, FreezeError, Freezer, Layout, LayoutId, Length, Slot, Tag }
import ./helpers { checked_thaw, thawed }
import ./model { Field, Object, PlacedFrame, Task }

fn pick<T: Copy>(edit rng: Rng, choices: [T]) -> T { choices[rng.below(choices.size)] }

// Gaps are mostly 0, so that things touch, and otherwise odd sizes too, so that they're unaligned.
fn random_gap(edit rng: Rng) -> Size { pick(edit rng, [0, 0, 0, 0, 0, 0, 1, 3, 4, 7, 8, 9, 17]) }

fn random_slot(edit rng: Rng, offset: Size) -> Slot {
  var slot = Slot { offset, size: random_gap(edit rng), is_live: rng.chance(0.35) }
  for _ in 0..rng.below(3) {
    if rng.chance(0.3) { slot.cursors.push(slot.size) } else { slot.pointers.push(slot.size) }
    slot.size += 8 + random_gap(edit rng)
  }

  if slot.size == 0 { slot.size = 1 + rng.below(pick(edit rng, [8, 40, 150])) }
  slot.count = pick(edit rng, [1, 1, 1, 2, 3])
  rng.shuffle(edit slot.pointers)
  slot
}

// The tag may be before, inside, across the end of or after a case's bytes.
fn random_union(edit rng: Rng, offset: Size) -> Slot {
  width: Size = pick(edit rng, [1, 2, 4, 8])
  size = width + rng.below(40)
  var tag = Tag { offset: rng.below(size - width + 1), width, cases: [] }
  highest = u64.max_value() >> (64 - 8 * width)
  for value in rng.sample([0, 1, 2, highest / 2 + 1, highest], 1 + rng.below(4)) {
    var case = Case { value, size: pick(edit rng, [0, size, size, rng.below(size + 1)]) }
    var at = random_gap(edit rng)
    while at + 8 <= case.size {
      if at + 8 <= tag.offset or at >= tag.offset + width {
        if rng.chance(0.3) {
          case.cursors.push(at)
        } else if rng.chance(0.7) {
          case.pointers.push(at)
        }
      }

      at += 8 + random_gap(edit rng)
    }

    rng.shuffle(edit case.pointers)
    tag.cases.push(case)
  }

  Slot { offset, size, count: pick(edit rng, [1, 1, 2, 4]), is_live: rng.chance(0.25), tag }
}

// Gives lengths to some of the slots in the first half of the list, in slots of the second.
fn add_lengths(edit rng: Rng, edit slots: [Slot]) {
  holders = slots[slots.size / 2..].filter(slot => slot.tag is none)
  if holders.is_empty() { return }

  var lengths = List<Length>()
  for edit array in slots[..slots.size / 2] {
    holder = pick(edit rng, holders)
    width: Size = pick(edit rng, [1, 2, 4, 8])
    at = rng.below(holder.size * holder.count)
    is_plain = at + width <= holder.size * holder.count and every byte in at..at + width {
      (holder.pointers + holder.cursors).all(word => not word <= byte % holder.size < word + 8)
    }

    if is_plain { lengths.push(Length { offset: holder.offset + at, width }) }
    if not lengths.is_empty() and rng.chance(0.7) { array.length = pick(edit rng, lengths) }
  }
}

// Only if it `varies` does it have lengths and tags.
fn random_layout(edit rng: Rng, varies: Bool) -> Layout {
  var slots = List<Slot>(), size = random_gap(edit rng)
  for _ in 0..rng.below(pick(edit rng, [4, 6, 14])) {
    is_union = varies and rng.chance(0.3)
    slot = if is_union { random_union(edit rng, size) } else { random_slot(edit rng, size) }
    size += slot.size * slot.count + random_gap(edit rng)
    slots.push(slot)
  }

  rng.shuffle(edit slots)
  if varies {
    add_lengths(edit rng, edit slots)
    rng.shuffle(edit slots)
  }

  Layout { size, slots, alignment: pick(edit rng, [1, 1, 8, 16, 64]) }
}

// Four layouts for a program's tasks to share. If it `has_flags`, most slots have flag bits.
fn random_layouts(edit rng: Rng, varies: Bool, has_flags: Bool) -> List<Layout> {
  var layouts = List.filled_by(4, _ => random_layout(edit rng, varies))
  if not has_flags { return layouts }
  for edit layout in layouts {
    for edit slot in layout.slots { slot.flag_bits = pick(edit rng, [0, 8, 16, rng.below(17)]) }
  }

  layouts
}

// Returns an aligned address for `size` bytes, which is often at one end of what pointers with this
// many flag bits can address. With flags, the bytes sometimes reach such a limit, or are far above.
fn random_address(edit rng: Rng, size: Int, alignment: Int, flag_bits: Int) -> u64 {
  if flag_bits > 0 and rng.chance(0.1) {
    limit = u64(1) << pick(edit rng, [64 - flag_bits, 48, 56, 48 + rng.below(16)])
    across = limit - u64(rng.below(size + 1))
    address = pick(edit rng, [limit - u64(size), across, u64.max_value() - u64(size)])
    return address.round_down(u64(alignment))
  }

  highest = (u64.max_value() >> flag_bits) - u64(size)
  address = pick(edit rng, [u64(alignment), highest, 0x7ffe_0000_0000 + u64(rng.below(4096))])
  address.round_down(u64(alignment))
}

fn random_target(edit rng: Rng, task: Task, objects: [Object], is_cursor: Bool) -> u64 {
  object = pick(edit rng, objects)
  match rng.below(60) {
    0 => task.address + u64(rng.below(task.stack.size + 1))
    1..=4 => pick(edit rng, [task.address - 1, task.address + u64(task.stack.size)])
    5..=14 => 0
    15..=24 => rng.next() >> rng.below(48)
    25..=34 => object.start
    35..=44 => if is_cursor { object.end } else { object.end - 1 }
    else => object.start + u64(rng.below(Int(object.end - object.start)))
  }
}

fn with_random_flags(edit rng: Rng, field: Field, target: u64) -> u64 {
  if field.flag_bits == 0 { return target }
  bits = pick(edit rng, [0, u64.max_value(), rng.next()])
  (bits ^ field.address_in(bits)) | field.address_in(target)
}

// Gives a frame's slots lengths and tags that are mostly sound, and less often in dead slots.
fn set_lengths_and_tags(edit rng: Rng, edit frame: [u8], layout: Layout) {
  for slot in layout.slots {
    odds = if slot.is_live { 0.01 } else { 0.06 }
    if slot.length is some(length) {
      value = if rng.chance(odds) { slot.count + 1 } else { rng.below(slot.count + 1) }
      store(edit frame[length.offset..], u64(value), length.width)
    }

    tag = slot.tag else continue
    for item in 0..slot.count {
      value = if rng.chance(odds) { rng.next() } else { pick(edit rng, tag.cases).value }
      store(edit frame[slot.offset + item * slot.size + tag.offset..], value, tag.width)
    }
  }
}

fn store(edit bytes: [u8], value: u64, width: Int) {
  bytes[..width].copy_from(value.le_bytes()[..width])
}

fn random_task(edit rng: Rng, layouts: [Layout]) -> Task {
  // The frames are first placed from the address 0, and then moved up together.
  start = u64(random_gap(edit rng))
  var frames = List<PlacedFrame>(), end = start
  for _ in 0..rng.below(pick(edit rng, [4, 6, 12])) {
    layout = pick(edit rng, layouts)
    address = end.round_up(u64(layout.alignment))
    end = address + u64(layout.size + random_gap(edit rng))
    frames.push(PlacedFrame { layout, address })
  }

  flag_bits = Task { address: 0, stack: [], frames }.flag_bits()
  base = random_address(edit rng, Int(end), 64, flag_bits)
  for edit frame in frames { frame.address += base }
  var task = Task { address: base + start, stack: rng.bytes(Int(end - start)), frames }

  // Integers that look like stack addresses go everywhere, and then the lengths, the tags and the
  // real pointers over them.
  objects = task.objects()
  for object in objects {
    for at in Int(object.start - task.address)..Int(object.end - task.address) - 7 by 16 {
      task.stack.store_le64(at, pick(edit rng, objects).start)
    }
  }

  for frame in frames {
    set_lengths_and_tags(
      edit rng,
      edit task.stack[Int(frame.address - task.address)..],
      frame.layout,
    )
  }

  for object in task.objects() {
    for field in object.fields {
      target = random_target(edit rng, task, objects, field.is_cursor)
      word = with_random_flags(edit rng, field, target)
      task.stack.store_le64(Int(field.address - task.address), word)
    }
  }

  task
}

// Returns whether the task could be frozen and thawed.
fn check_move(edit rng: Rng, edit freezer: Freezer, task: Task, frames: [Frame]) -> Bool {
  block = freezer.freeze(task.stack, task.address, frames) catch e {
    expect task.refusals().has(e)
    return false
  }

  expect task.refusals().is_empty()

  // Beyond what's needed, there's only a small charge for each frame, slot, pointer and tag.
  allowed = task.needed().sum(
    object => object.used.size
      + object.fields.size
      + 2 * object.fields.count(field => field.flag_bits > 0)
      + object.tag_count
      + if object.length_at is not none or object.tag_count > 0 {
        3
      } else if object.is_live {
        0
      } else {
        2
      }
  )
  expect block.size() <= 8 + 2 * frames.size + allowed

  room = block.room()
  expect room.alignment == (task.frames.map(frame => frame.layout.alignment).max() else 1)
  expect room.size < task.stack.size + room.alignment

  before = rng.bytes(room.size + random_gap(edit rng))
  address = random_address(edit rng, before.size, room.alignment, task.flag_bits())
  shift = i128(address) - (frames.first()?.address else 0).round_down(u64(room.alignment))
  var memory = copy before
  new_frames = checked_thaw(freezer, block, edit memory, address) catch e {
    expect e == :bad_stack_address and not task.can_run_at(address, before.size)
    return false
  }

  expect task.can_run_at(address, before.size)
  expect new_frames.map(frame => frame.layout) == frames.map(frame => frame.layout)
  for i, frame in task.frames {
    expect new_frames[i].address == u64(i128(frame.address) + shift)
    expect new_frames[i].address % u64(frame.layout.alignment) == 0
    expect Int(new_frames[i].address - address) + frame.layout.size <= room.size
  }

  expect memory == task.moved(before, address, shift)
  true
}

fn frames_of(task: Task, layouts: [Layout], ids: [LayoutId]) -> List<Frame> {
  task.frames.map(frame => Frame {
    layout: ids[layouts.find(frame.layout) else panic("a task uses only these layouts")],
    address: frame.address,
  })
}

// Moves several tasks with one freezer, and returns how many could be moved.
fn check_program(seed: u32, task_count: Int, varies: Bool, has_flags: Bool = false) -> Int {
  var rng = random.new(seed), freezer = Freezer.new(), frozen = 0
  layouts = random_layouts(edit rng, varies, has_flags)
  ids = layouts.map(layout => freezer.add_layout(layout))
  for _ in 0..task_count {
    task = random_task(edit rng, layouts)
    if check_move(edit rng, edit freezer, task, frames_of(task, layouts, ids)) { frozen += 1 }
  }

  frozen
}

test "a moved stack is byte for byte what the model says" (seed: u32) {
  _ = check_program(seed, 3, varies: each(false, true), has_flags: each(false, true))
}

test "most random stacks are moved, and some are refused" {
  frozen = List.filled_by(100, seed => check_program(u32(seed), 4, varies: false)).sum()
  expect 320 <= frozen < 400
}

test "so are most of those with lengths and tags" {
  frozen = List.filled_by(100, seed => check_program(u32(seed), 4, varies: true)).sum()
  expect 280 <= frozen < 380
}

test "and so are most of those with flags" {
  moved = List.filled_by(100, seed => check_program(u32(seed), 4, true, has_flags: true)).sum()
  expect 280 <= moved < 380
}

// What a caller can see of a move.
type Outcome = refused(FreezeError) | moved(Size, List<u8>)

fn outcome(edit freezer: Freezer, task: Task, frames: [Frame]) -> Outcome {
  block = freezer.freeze(task.stack, task.address, frames) catch e { return :refused(e) }
  :moved(block.size(), thawed(freezer, block, size: block.room().size))
}

test "bytes that aren't in use have no effect" (seed: u32) {
  var rng = random.new(seed), freezer = Freezer.new()
  layouts = random_layouts(edit rng, varies: true, has_flags: each(false, true))
  ids = layouts.map(layout => freezer.add_layout(layout))
  task = random_task(edit rng, layouts)
  frames = frames_of(task, layouts, ids)

  // The other task has noise, zeros or stack addresses everywhere else. An unknown tag stays, as
  // another value could bring its item into use.
  var other = Task { ..task, stack: rng.bytes(task.stack.size) }
  for at in rng.below(8)..task.stack.size - 7 by 8 {
    address = task.address + u64(rng.below(task.stack.size))
    if rng.chance(0.7) {
      other.stack.store_le64(at, pick(edit rng, [0, address, address]))
    }
  }

  for address in task.needed().flat_map(object => object.used + object.unknown_tags) {
    other.stack[Int(address - task.address)] = task.stack[Int(address - task.address)]
  }

  expect outcome(edit freezer, other, frames) == outcome(edit freezer, task, frames)
}

test "what the flags hold changes nothing but the flags that come back" (seed: u32) {
  var rng = random.new(seed), freezer = Freezer.new()
  layouts = random_layouts(edit rng, varies: true, has_flags: true)
  ids = layouts.map(layout => freezer.add_layout(layout))
  task = random_task(edit rng, layouts)
  frames = frames_of(task, layouts, ids)

  var other = copy task
  for field in task.objects().flat_map(object => object.fields) {
    word = with_random_flags(edit rng, field, task.target(field))
    other.stack.store_le64(Int(field.address - task.address), word)
  }

  var expected = outcome(edit freezer, task, frames)
  if edit expected is :moved(_, memory) and not frames.is_empty() {
    alignment = task.frames.map(frame => frame.layout.alignment).max() else 1
    origin = frames[0].address.round_down(u64(alignment))
    for field in task.needed().flat_map(object => object.fields) {
      (from, to) = (Int(field.address - task.address), Int(field.address - origin))
      change = task.stack.load_le64(from) ^ other.stack.load_le64(from)
      memory.store_le64(to, memory.load_le64(to) ^ change)
    }
  }

  expect outcome(edit freezer, other, frames) == expected
}

// A task as it first was, and as it now waits.
data Waiter { original: Task, first_size: Size, block: Block }

// Tasks take turns on a few stacks that are never cleared, so each is thawed over the others'
// pointers and frozen again with those in its dead slots. Each stack has a freezer of its own.
// Returns how many turns were taken.
fn check_turns(seed: u32, varies: Bool, has_flags: Bool) -> Int {
  var rng = random.new(seed), freezer = Freezer.new(), waiters = List<Waiter>()
  layouts = random_layouts(edit rng, varies, has_flags)
  ids = layouts.map(layout => freezer.add_layout(layout))
  for _ in 0..3 {
    task = random_task(edit rng, layouts)
    if task.frames.is_empty() or not task.refusals().is_empty() { continue }

    // A stale item's unknown tag isn't restored, so its next freeze may find a case there.
    if task.needed().any(object => not object.unknown_tags.is_empty()) { continue }
    block = freezer.freeze(task.stack, task.address, frames_of(task, layouts, ids))
    waiters.push(Waiter { original: task, first_size: block.size(), block })
  }

  size = (waiters.map(waiter => waiter.block.room().size).max() else return 0) + 128
  var stacks = List.filled_by(2, _ => rng.bytes(size)), freezers = [freezer, Freezer.new()]
  for layout in layouts { _ = freezers[1].add_layout(layout) }
  turn_count = 4 * waiters.size
  for _ in 0..turn_count {
    edit waiter = waiters[rng.below(waiters.size)]
    which = rng.below(stacks.size)
    edit stack = stacks[which]
    (base, start) = (0x5500_0000_0000 + u64(which << 32), 64 * rng.below(3))
    before = copy stack
    frames = freezers[which].thaw(waiter.block, edit stack[start..], base + u64(start))

    // However often a task has moved, it's as if it had moved just once, and it costs no more.
    shift = i128(frames[0].address) - waiter.original.frames[0].address
    expect stack == waiter.original.moved(before, base, shift)
    waiter.block = freezers[which].freeze(stack, base, frames)
    expect waiter.block.size() == waiter.first_size
  }

  turn_count
}

test "tasks that wait many times on shared stacks lose nothing and gain nothing" (seed: u32) {
  _ = check_turns(seed, varies: each(false, true), has_flags: each(false, true))
}

test "most of the tasks that are made for sharing stacks do take turns" {
  (varies, has_flags) = (each(false, true), each(false, true))
  expect List.filled_by(30, seed => check_turns(u32(seed), varies, has_flags)).sum() >= 200
}
