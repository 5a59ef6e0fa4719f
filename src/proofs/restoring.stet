// Why writing each part in turn restores every object that's needed, and disturbs nothing else.
part of thawing

// A task that's being thawed at `address`, over these bytes.
spec data Move { task: Task, address: Int, overwritten: List<u8> }

// Where a frame starts in the new stack.
spec fn Move.start(self, frame: Int) -> Int { @task.frame_start(frame) - @task.origin() }

spec fn Move.covers(self, object: Object, index: Int) -> Bool {
  @task.slot(object).holds(index - @start(object.frame))
}

spec fn Move.has_object(self, stack: [u8], object: Object) -> Bool {
  opaque
  (task, frame) = (@task, object.frame)
  (every at: Int {
    if task.slot(object).has_plain_byte(at) {
      stack.get(@start(frame) + at) == task.byte(frame, at)
    }
  })
    and every at: Int {
      every is_cursor: Bool {
        if task.slot(object).has_pointer(at, is_cursor) {
          has_word(
            stack,
            @start(frame) + at,
            moved_target(task, Pointer { target: task.word(frame, at), is_cursor }, @address),
          )
        }
      }
    }
}

spec fn Move.is_done(self, object: Object, frame_count: Int, reached: [Object]) -> Bool {
  (object.frame < frame_count and @task.slot(object).is_live) or reached.has(object)
}

// The first frames' live slots are in place, and so are these others, and nothing else is written.
spec fn Move.has_restored(self, stack: [u8], frame_count: Int, reached: [Object]) -> Bool {
  stack.size == @overwritten.size
    and (every object: Object {
      if @is_done(object, frame_count, reached) { @has_object(stack, object) }
    })
    and every i, byte in stack {
      byte == @overwritten[i] or any object: Object {
        @is_done(object, frame_count, reached) and @covers(object, i)
      }
    }
}

spec fn Part.has(self, object: Object) -> Bool {
  object.frame == @frame and is_in_part(@task.layout(@frame), @alone, object.slot)
}

// What `restore` does.
spec fn Move.is_step(self, before: [u8], after: [u8], part: Part, plan: Plan) -> Bool {
  identical(part.task, @task)
    and 0 <= part.frame < @task.frames.size
    and plan.saves(@task.layout(part.frame), part.alone)
    and part.is_written(plan, after, @start(part.frame), @address)
    and after.size == before.size
    and every i in 0..after.size { plan.covers(i - @start(part.frame)) or after[i] == before[i] }
}

proof fn objects_are_apart(contents: Contents, a: Object, b: Object) {
  spec task = contents.task

  require contents.is_complete() and task.has(a) and task.has(b)

  claim a == b or task.end(a) <= task.start(b) or task.end(b) <= task.start(a)
  claim fits(task.slot(a), task.layout(a.frame).size)

  frame_is_planned(contents, a.frame)
  frame_is_planned(contents, b.frame)
}

// A byte that no pointer of its own slot covers isn't covered by another slot's, so it's in a run.
proof fn plain_byte_is_copied(contents: Contents, part: Part, plan: Plan, object: Object, at: Int) {
  spec task = contents.task

  require contents.is_complete() and identical(part.task, task) and part.has(object)
  require plan.saves(task.layout(part.frame), part.alone) and task.slot(object).has_plain_byte(at)

  claim plan.copies(at)

  frame_is_planned(contents, part.frame)
  layout = task.layout(part.frame)
  prove plan.covers(at)
  prove every slot in layout.slots {
    every start in at - 7..=at {
      not slot.has_pointer(start, false) and not slot.has_pointer(start, true)
    }
  }

  prove every field in plan.pointers { plan.has_pointer(field.offset, field.is_cursor) }
}

proof fn step_writes(
  contents: Contents,
  move: Move,
  before: [u8],
  after: [u8],
  part: Part,
  plan: Plan,
  object: Object,
) {
  spec task = contents.task
  spec start = move.start(object.frame)

  require contents.is_complete() and identical(move.task, task)
  require move.is_step(before, after, part, plan) and part.has(object)

  claim move.has_object(after, object)

  prove every at: Int {
    if task.slot(object).has_plain_byte(at) { after.get(start + at) == task.byte(object.frame, at) }
  } by {
    plain_byte_is_copied(contents, part, plan, object, at)
  }

  prove every at: Int {
    every is_cursor: Bool {
      if task.slot(object).has_pointer(at, is_cursor) { plan.has_pointer(at, is_cursor) }
    }
  }

  unfold move.has_object(after, object)
}

proof fn step_stays_inside(
  contents: Contents,
  move: Move,
  before: [u8],
  after: [u8],
  part: Part,
  plan: Plan,
) {
  require contents.is_complete() and identical(move.task, contents.task)
  require move.is_step(before, after, part, plan)
  claim every i in 0..after.size {
    after[i] == before[i] or any object: Object { part.has(object) and move.covers(object, i) }
  }

  layout = move.task.layout(part.frame)
  prove every i in 0..after.size {
    after[i] == before[i] or any slot in 0..layout.slots.size {
      part.has(Object { frame: part.frame, slot })
        and move.covers(Object { frame: part.frame, slot }, i)
    }
  }
}

proof fn step_leaves(
  contents: Contents,
  move: Move,
  before: [u8],
  after: [u8],
  part: Part,
  plan: Plan,
  object: Object,
) {
  spec task = contents.task

  require contents.is_complete() and identical(move.task, task) and task.has(object)
  require move.is_step(before, after, part, plan) and not part.has(object)
  require move.has_object(before, object)

  claim move.has_object(after, object)

  step_stays_inside(contents, move, before, after, part, plan)
  prove every other: Object {
    if part.has(other) {
      task.end(object) <= task.start(other) or task.end(other) <= task.start(object)
    }
  } by {
    objects_are_apart(contents, object, other)
  }

  same_bytes_hold(move, before, after, object, task.layout(object.frame).size)
}

proof fn same_bytes_hold(move: Move, before: [u8], after: [u8], object: Object, frame_size: Int) {
  spec slot = move.task.slot(object)

  require fits(slot, frame_size) and move.has_object(before, object) and after.size == before.size
  require every i in 0..after.size { not move.covers(object, i) or after[i] == before[i] }

  claim move.has_object(after, object)
}

proof fn step_restores(
  contents: Contents,
  move: Move,
  before: [u8],
  after: [u8],
  part: Part,
  plan: Plan,
) {
  require contents.is_complete() and identical(move.task, contents.task)
  require move.is_step(before, after, part, plan)
  claim every object: Object {
    if part.has(object) or (move.task.has(object) and move.has_object(before, object)) {
      move.has_object(after, object)
    }
  } by {
    if part.has(object) {
      step_writes(contents, move, before, after, part, plan, object)
    } else {
      step_leaves(contents, move, before, after, part, plan, object)
    }
  }
}

proof fn restores_live(
  contents: Contents,
  move: Move,
  before: [u8],
  after: [u8],
  frame: Int,
  plan: Plan,
) {
  spec part = Part { task: move.task, frame, alone: none }

  require contents.is_complete() and identical(move.task, contents.task)
  require move.is_step(before, after, part, plan) and move.has_restored(before, frame, [])

  claim move.has_restored(after, frame + 1, [])

  step_restores(contents, move, before, after, part, plan)
  step_stays_inside(contents, move, before, after, part, plan)
}

proof fn restores_reached(
  contents: Contents,
  move: Move,
  before: [u8],
  after: [u8],
  count: Int,
  plan: Plan,
) {
  spec (reached, frame_count) = (contents.reached, move.task.frames.size)

  require contents.is_complete()
    and identical(move.task, contents.task)
    and 0 <= count < reached.size

  spec part = Part { task: move.task, frame: reached[count].frame, alone: reached[count].slot }

  require move.is_step(before, after, part, plan)
    and move.has_restored(before, frame_count, reached[..count])

  claim move.has_restored(after, frame_count, reached[..count + 1])

  step_restores(contents, move, before, after, part, plan)
}

proof fn object_is_moved(move: Move, moved: Task, object: Object) {
  spec task = move.task

  require moved.has_frames_of(task) and moved.address == move.address
  require task.has(object) and move.has_object(moved.stack, object)

  claim moved.has_values_of(task, object) and moved.has_pointers_of(task, object)

  objects_move_together(move, moved)
}

proof fn objects_move_together(move: Move, moved: Task) {
  spec task = move.task

  require moved.has_frames_of(task) and moved.address == move.address

  claim every object: Object {
    identical(moved.slot(object), task.slot(object))
      and if task.has(object) {
        moved.frame_start(object.frame) == move.address + move.start(object.frame)
      } else {
        true
      }
  }
}

proof fn move_is_done(contents: Contents, move: Move, moved: Task) {
  spec task = contents.task

  require contents.is_complete() and identical(move.task, task) and moved.address == move.address
  require moved.has_frames_of(task) and task.fits_in(moved.stack.size, moved.address)
  require move.has_restored(moved.stack, task.frames.size, contents.reached)

  claim moved.is_move_of(task, move.overwritten)

  moved_is_well_placed(contents, moved)
  objects_move_together(move, moved)
  prove every object: Object {
    move.is_done(object, task.frames.size, contents.reached) == task.needs(object, false)
  }

  prove every object: Object {
    if task.needs(object, false) {
      moved.has_values_of(task, object) and moved.has_pointers_of(task, object)
    }
  } by {
    object_is_moved(move, moved, object)
  }
}
