// Compares the package with the model, on stacks that are made to be awkward.
import random { Rng }
import stackfreeze { Block, FreezeError }
import ./generators {
  Program, pick, random_address, random_gap, random_program, random_task, with_random_flags,
}
import ./helpers { checked_thaw, thawed }
import ./model { Task }

// Returns whether the task could be frozen and thawed.
fn check_move(edit rng: Rng, edit program: Program, task: Task) -> Bool {
  frames = program.frames_of(task)
  block = program.freeze(task) catch e {
    expect task.refusals().has(e)
    return false
  }

  expect task.refusals().is_empty()

  // Beyond what's needed, there's only a small charge for each frame, slot, pointer and tag.
  allowed = task.needed().sum(
    object => object.used.size
      + object.fields.size
      + 2 * object.fields.count(field => field.flag_bits > 0)
      + object.tag_count
      + if object.length_at is not none or object.tag_count > 0 {
        3
      } else if object.is_live {
        0
      } else {
        2
      }
  )
  expect block.size() <= 8 + 2 * frames.size + allowed

  room = block.room()
  expect room.alignment == (task.frames.map(frame => frame.layout.alignment).max() else 1)
  expect room.size < task.stack.size + room.alignment

  before = rng.bytes(room.size + random_gap(edit rng))
  address = random_address(edit rng, before.size, room.alignment, task.flag_bits())
  shift = i128(address) - (frames.first()?.address else 0).round_down(u64(room.alignment))
  var memory = copy before
  new_frames = checked_thaw(program.freezer, block, edit memory, address) catch e {
    expect e == :bad_stack_address and not task.can_run_at(address, before.size)
    return false
  }

  expect task.can_run_at(address, before.size)
  expect new_frames.map(frame => frame.layout) == frames.map(frame => frame.layout)
  for i, frame in task.frames {
    expect new_frames[i].address == u64(i128(frame.address) + shift)
    expect new_frames[i].address % u64(frame.layout.alignment) == 0
    expect Int(new_frames[i].address - address) + frame.layout.size <= room.size
  }

  expect memory == task.moved(before, address, shift)
  true
}

// Moves several tasks with one freezer, and returns how many could be moved.
fn check_program(seed: u32, task_count: Int, varies: Bool, has_flags: Bool = false) -> Int {
  var rng = random.new(seed), program = random_program(edit rng, varies, has_flags), moved = 0
  for _ in 0..task_count {
    task = random_task(edit rng, program.layouts)
    if check_move(edit rng, edit program, task) { moved += 1 }
  }

  moved
}

test "a moved stack is byte for byte what the model says" (seed: u32) {
  _ = check_program(seed, 3, varies: each(false, true), has_flags: each(false, true))
}

test "most random stacks are moved, and some are refused" {
  moved = List.filled_by(100, seed => check_program(u32(seed), 4, varies: false)).sum()
  expect 320 <= moved < 400
}

test "most random stacks with lengths and tags are moved, and some are refused" {
  moved = List.filled_by(100, seed => check_program(u32(seed), 4, varies: true)).sum()
  expect 280 <= moved < 380
}

test "most random stacks with flags are moved, and some are refused" {
  moved = List.filled_by(100, seed => check_program(u32(seed), 4, true, has_flags: true)).sum()
  expect 280 <= moved < 380
}

// What a caller can see of a move.
type Outcome = refused(FreezeError) | moved(Size, List<u8>)

fn outcome(edit program: Program, task: Task) -> Outcome {
  block = program.freeze(task) catch e { return :refused(e) }
  :moved(block.size(), thawed(program.freezer, block, size: block.room().size))
}

test "bytes that aren't in use have no effect" (seed: u32) {
  var rng = random.new(seed)
  var program = random_program(edit rng, varies: true, has_flags: each(false, true))
  task = random_task(edit rng, program.layouts)

  // The other task has noise, zeros or stack addresses everywhere else. An unknown tag stays, as
  // another value could bring its item into use.
  var other = Task { ..task, stack: rng.bytes(task.stack.size) }
  for at in rng.below(8)..task.stack.size - 7 by 8 {
    address = task.address + u64(rng.below(task.stack.size))
    if rng.chance(0.7) {
      other.stack.store_le64(at, pick(edit rng, [0, address, address]))
    }
  }

  for address in task.needed().flat_map(object => object.used + object.unknown_tags) {
    other.stack[Int(address - task.address)] = task.stack[Int(address - task.address)]
  }

  expect outcome(edit program, other) == outcome(edit program, task)
}

test "what the flags hold changes nothing but the flags that come back" (seed: u32) {
  var rng = random.new(seed)
  var program = random_program(edit rng, varies: true, has_flags: true)
  task = random_task(edit rng, program.layouts)

  var other = copy task
  for field in task.objects().flat_map(object => object.fields) {
    word = with_random_flags(edit rng, field, task.target(field))
    other.stack.store_le64(Int(field.address - task.address), word)
  }

  var expected = outcome(edit program, task)
  if edit expected is :moved(_, memory) and not task.frames.is_empty() {
    alignment = task.frames.map(frame => frame.layout.alignment).max() else 1
    origin = task.frames[0].address.round_down(u64(alignment))
    for field in task.needed().flat_map(object => object.fields) {
      (from, to) = (Int(field.address - task.address), Int(field.address - origin))
      change = task.stack.load_le64(from) ^ other.stack.load_le64(from)
      memory.store_le64(to, memory.load_le64(to) ^ change)
    }
  }

  expect outcome(edit program, other) == expected
}

// A task as it first was, and as it now waits.
data Waiter { original: Task, first_size: Size, block: Block }

// Tasks take turns on a few stacks that are never cleared, so each is thawed over the others'
// pointers and frozen again with those in its dead slots. Each stack has a freezer of its own.
// Returns how many turns were taken.
fn check_turns(seed: u32, varies: Bool, has_flags: Bool) -> Int {
  var rng = random.new(seed), program = random_program(edit rng, varies, has_flags)
  var waiters = List<Waiter>()
  for _ in 0..3 {
    task = random_task(edit rng, program.layouts)
    if task.frames.is_empty() or not task.refusals().is_empty() { continue }

    // A stale item's unknown tag isn't restored, so its next freeze may find a case there.
    if task.needed().any(object => not object.unknown_tags.is_empty()) { continue }
    block = program.freeze(task)
    waiters.push(Waiter { original: task, first_size: block.size(), block })
  }

  size = (waiters.map(waiter => waiter.block.room().size).max() else return 0) + 128
  var stacks = List.filled_by(2, _ => rng.bytes(size))
  var freezers = [program.freezer, Program.new(program.layouts).freezer]
  turn_count = 4 * waiters.size
  for _ in 0..turn_count {
    edit waiter = waiters[rng.below(waiters.size)]
    which = rng.below(stacks.size)
    edit stack = stacks[which]
    (base, start) = (0x5500_0000_0000 + u64(which << 32), 64 * rng.below(3))
    before = copy stack
    frames = freezers[which].thaw(waiter.block, edit stack[start..], base + u64(start))

    // However often a task has moved, it's as if it had moved just once, and it costs no more.
    shift = i128(frames[0].address) - waiter.original.frames[0].address
    expect stack == waiter.original.moved(before, base, shift)
    waiter.block = freezers[which].freeze(stack, base, frames)
    expect waiter.block.size() == waiter.first_size
  }

  turn_count
}

test "tasks that wait many times on shared stacks lose nothing and gain nothing" (seed: u32) {
  _ = check_turns(seed, varies: each(false, true), has_flags: each(false, true))
}

test "most of the tasks that are made for sharing stacks do take turns" {
  (varies, has_flags) = (each(false, true), each(false, true))
  expect List.filled_by(30, seed => check_turns(u32(seed), varies, has_flags)).sum() >= 200
}
