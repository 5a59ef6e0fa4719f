// Compares the package with the model, on stacks that are made to be awkward.
import random { Rng }
import stackfreeze { Block, Frame, Freezer, Layout, LayoutId, Slot }
import ./model { Object, PlacedFrame, Task }

fn pick<T: Copy>(edit rng: Rng, choices: [T]) -> T { choices[rng.below(choices.size)] }

// Gaps are mostly 0, so that things touch, and otherwise odd sizes too, so that they're unaligned.
fn random_gap(edit rng: Rng) -> Size { pick(edit rng, [0, 0, 0, 0, 0, 0, 1, 3, 4, 7, 8, 9, 17]) }

fn random_slot(edit rng: Rng, offset: Size) -> Slot {
  var slot = Slot { offset, size: random_gap(edit rng), is_live: rng.chance(0.35) }
  for _ in 0..rng.below(3) {
    if rng.chance(0.3) { slot.cursors.push(slot.size) } else { slot.pointers.push(slot.size) }
    slot.size += 8 + random_gap(edit rng)
  }

  if slot.size == 0 { slot.size = 1 + rng.below(pick(edit rng, [8, 40, 150])) }
  slot.count = pick(edit rng, [1, 1, 1, 2, 3])
  rng.shuffle(edit slot.pointers)
  slot
}

fn random_layout(edit rng: Rng) -> Layout {
  var slots = List<Slot>(), size = random_gap(edit rng)
  for _ in 0..rng.below(pick(edit rng, [4, 6, 14])) {
    slot = random_slot(edit rng, size)
    size += slot.size * slot.count + random_gap(edit rng)
    slots.push(slot)
  }

  rng.shuffle(edit slots)
  Layout { size, slots, alignment: pick(edit rng, [1, 1, 8, 16, 64]) }
}

// Returns an aligned address for `size` bytes, which is often at one end of the address space.
fn random_address(edit rng: Rng, size: Int, alignment: Int) -> u64 {
  highest = u64.max_value() - u64(size)
  address = pick(edit rng, [u64(alignment), highest, 0x7ffe_0000_0000 + u64(rng.below(4096))])
  address.round_down(u64(alignment))
}

fn random_target(edit rng: Rng, task: Task, objects: [Object], is_cursor: Bool) -> u64 {
  object = pick(edit rng, objects)
  match rng.below(60) {
    0 => task.address + u64(rng.below(task.stack.size + 1))
    1..=4 => pick(edit rng, [task.address - 1, task.address + u64(task.stack.size)])
    5..=14 => 0
    15..=24 => rng.next() >> rng.below(48)
    25..=34 => object.start
    35..=44 => if is_cursor { object.end } else { object.end - 1 }
    else => object.start + u64(rng.below(Int(object.end - object.start)))
  }
}

fn random_task(edit rng: Rng, layouts: [Layout]) -> Task {
  // The frames are first placed from the address 0, and then moved up together.
  start = u64(random_gap(edit rng))
  var frames = List<PlacedFrame>(), end = start
  for _ in 0..rng.below(pick(edit rng, [4, 6, 12])) {
    layout = pick(edit rng, layouts)
    address = end.round_up(u64(layout.alignment))
    end = address + u64(layout.size + random_gap(edit rng))
    frames.push(PlacedFrame { layout, address })
  }

  base = random_address(edit rng, Int(end), 64)
  for edit frame in frames { frame.address += base }
  var task = Task { address: base + start, stack: rng.bytes(Int(end - start)), frames }

  // Integers that look like stack addresses go everywhere, and then the real pointers over them.
  objects = task.objects()
  for object in objects {
    for at in Int(object.start - task.address)..Int(object.end - task.address) - 7 by 16 {
      task.stack.store_le64(at, pick(edit rng, objects).start)
    }

    for field in object.fields {
      target = random_target(edit rng, task, objects, field.is_cursor)
      task.stack.store_le64(Int(field.address - task.address), target)
    }
  }

  task
}

// Returns whether the task could be frozen.
fn check_move(edit rng: Rng, edit freezer: Freezer, task: Task, frames: [Frame]) -> Bool {
  block = freezer.freeze(task.stack, task.address, frames) catch e {
    expect e is :stray_pointer(stray) and task.strays().has(stray.stored_at)
    expect e is :stray_pointer(stray)
      and stray.target == task.stack.load_le64(Int(stray.stored_at - task.address))
    return false
  }

  expect task.strays().is_empty()

  // Beyond what's needed, there's only a small charge for each frame, slot and pointer.
  allowed = task.needed().sum(
    object => Int(object.end - object.start)
      + object.fields.size
      + if object.is_live { 0 } else { 2 }
  )
  expect block.size() <= 8 + 2 * frames.size + allowed

  room = block.room()
  expect room.alignment == (task.frames.map(frame => frame.layout.alignment).max() else 1)
  expect room.size < task.stack.size + room.alignment

  before = rng.bytes(room.size + random_gap(edit rng))
  address = random_address(edit rng, before.size, room.alignment)
  var memory = copy before
  thawed = freezer.thaw(block, edit memory, address)

  expect thawed.map(frame => frame.layout) == frames.map(frame => frame.layout)
  shift = if frames.is_empty() { 0 } else { i128(thawed[0].address) - frames[0].address }
  for i, frame in task.frames {
    expect thawed[i].address == u64(i128(frame.address) + shift)
    expect thawed[i].address % u64(frame.layout.alignment) == 0
    expect Int(thawed[i].address - address) + frame.layout.size <= room.size
  }

  expect memory == task.moved(before, address, shift)
  true
}

fn frames_of(task: Task, layouts: [Layout], ids: [LayoutId]) -> List<Frame> {
  task.frames.map(frame => Frame {
    layout: ids[layouts.find(frame.layout) else panic("a task uses only these layouts")],
    address: frame.address,
  })
}

// Moves several tasks with one freezer, and returns how many could be frozen.
fn check_program(seed: u32, task_count: Int) -> Int {
  var rng = random.new(seed), freezer = Freezer.new(), frozen = 0
  layouts = List.filled_by(4, _ => random_layout(edit rng))
  ids = layouts.map(layout => freezer.add_layout(layout))
  for _ in 0..task_count {
    task = random_task(edit rng, layouts)
    if check_move(edit rng, edit freezer, task, frames_of(task, layouts, ids)) { frozen += 1 }
  }

  frozen
}

test "a moved stack is byte for byte what the model says" (seed: u32) { _ = check_program(seed, 3) }

test "most random stacks are moved, and some are refused" {
  frozen = List.filled_by(100, seed => check_program(u32(seed), 4)).sum()
  expect 320 <= frozen < 400
}

// A task as it first was, and as it now waits.
data Waiter { original: Task, first_size: Size, block: Block }

// Tasks take turns on a few stacks that are never cleared, so each is thawed over the others'
// pointers and frozen again with those in its dead slots. Each stack has a freezer of its own.
// Returns how many turns were taken.
fn check_turns(seed: u32) -> Int {
  var rng = random.new(seed), freezer = Freezer.new(), waiters = List<Waiter>()
  layouts = List.filled_by(4, _ => random_layout(edit rng))
  ids = layouts.map(layout => freezer.add_layout(layout))
  for _ in 0..3 {
    task = random_task(edit rng, layouts)
    if task.frames.is_empty() or not task.strays().is_empty() { continue }
    block = freezer.freeze(task.stack, task.address, frames_of(task, layouts, ids))
    waiters.push(Waiter { original: task, first_size: block.size(), block })
  }

  size = (waiters.map(waiter => waiter.block.room().size).max() else return 0) + 128
  var stacks = List.filled_by(2, _ => rng.bytes(size)), freezers = [freezer, Freezer.new()]
  for layout in layouts { _ = freezers[1].add_layout(layout) }
  turn_count = 4 * waiters.size
  for _ in 0..turn_count {
    edit waiter = waiters[rng.below(waiters.size)]
    which = rng.below(stacks.size)
    edit stack = stacks[which]
    (base, start) = (0x5500_0000_0000 + u64(which << 32), 64 * rng.below(3))
    before = copy stack
    frames = freezers[which].thaw(waiter.block, edit stack[start..], base + u64(start))

    // However often a task has moved, it's as if it had moved just once, and it costs no more.
    shift = i128(frames[0].address) - waiter.original.frames[0].address
    expect stack == waiter.original.moved(before, base, shift)
    waiter.block = freezers[which].freeze(stack, base, frames)
    expect waiter.block.size() == waiter.first_size
  }

  turn_count
}

test "tasks that wait many times on shared stacks lose nothing and gain nothing" (seed: u32) {
  _ = check_turns(seed)
}

test "most of the tasks that are made for sharing stacks do take turns" {
  expect List.filled_by(30, seed => check_turns(u32(seed))).sum() >= 200
}
