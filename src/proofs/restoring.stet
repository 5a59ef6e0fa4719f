// Why writing each part in turn restores every object that's needed, and disturbs nothing else.
part of thawing

// A task that's being thawed at `address`, over these bytes.
spec data Move { task: Task, address: Int, overwritten: List<u8> }

// Where a frame starts in the new stack.
spec fn Move.start(self, frame: Int) -> Int { @task.frame_start(frame) - @task.origin() }

spec fn Move.covers(self, object: Object, index: Int) -> Bool {
  @task.is_in_use(object, index - @start(object.frame))
}

// If the object has a plain byte `at` this offset in its frame, or a pointer, that's in place.
spec fn Move.has_value(self, stack: [u8], object: Object, at: Int) -> Bool {
  (task, frame) = (@task, object.frame)
  (if task.has_plain_byte(object, at) { stack.get(@start(frame) + at) == task.byte(frame, at) })
    and every is_cursor: Bool {
      if task.has_pointer(object, at, is_cursor) {
        has_word(
          stack,
          @start(frame) + at,
          moved_word(task, task.word(frame, at), is_cursor, task.slot(object).flag_bits, @address),
        )
      }
    }
}

spec fn Move.has_object(self, stack: [u8], object: Object) -> Bool {
  opaque
  every at: Int { @has_value(stack, object, at) }
}

spec fn Move.is_done(self, object: Object, frame_count: Int, kept_alone: [Object]) -> Bool {
  (object.frame < frame_count and @task.slot(object).is_always_in_use()) or kept_alone.has(object)
}

// The first frames' live plans are done, and so are these other slots, and nothing else is written.
spec fn Move.has_restored(self, stack: [u8], frame_count: Int, kept_alone: [Object]) -> Bool {
  stack.size == @overwritten.size
    and (every object: Object {
      if @is_done(object, frame_count, kept_alone) { @has_object(stack, object) }
    })
    and every i, byte in stack {
      byte == @overwritten[i] or any object: Object {
        @is_done(object, frame_count, kept_alone) and @covers(object, i)
      }
    }
}

// The slots in the live plan of one of a task's frames, or else one other slot `alone`.
spec data Part { task: Task, frame: Int, alone: Int? }

spec fn Part.has(self, object: Object) -> Bool {
  object.frame == @frame and is_in_part(@task.layout(@frame), @alone, object.slot)
}

// The part's objects are in place, and only their bytes in use have been written.
spec fn Move.is_step(self, before: [u8], after: [u8], part: Part) -> Bool {
  identical(part.task, @task)
    and after.size == before.size
    and (every object: Object {
      if part.has(object) { @has_object(after, object) }
    })
    and every i in 0..after.size {
      after[i] == before[i] or any object: Object { part.has(object) and @covers(object, i) }
    }
}

// What `restore` does with the plan of some fixed slots.
spec fn Move.follows(self, before: [u8], after: [u8], part: Part, plan: Plan) -> Bool {
  identical(part.task, @task)
    and 0 <= part.frame < @task.frames.size
    and plan.saves(@task.layout(part.frame), part.alone)
    and (if part.alone is some(slot) { @task.slot(Object { frame: part.frame, slot }).is_fixed() })
    and Piece { task: @task, frame: part.frame, base: 0 }.is_written(
      plan,
      after,
      @start(part.frame),
      @address,
    )
    and after.size == before.size
    and every i in 0..after.size { plan.covers(i - @start(part.frame)) or after[i] == before[i] }
}

proof fn objects_are_apart(contents: Contents, a: Object, b: Object) {
  spec task = contents.task

  require contents.is_complete() and task.has(a) and task.has(b)

  claim a == b or task.end(a) <= task.start(b) or task.end(b) <= task.start(a)
  claim fits(task.slot(a), task.layout(a.frame).size)

  frame_is_planned(contents, a.frame)
  frame_is_planned(contents, b.frame)
}

// A byte that no pointer of its own slot covers isn't covered by another slot's, so it's in a run.
proof fn plain_byte_is_copied(contents: Contents, part: Part, plan: Plan, object: Object, at: Int) {
  spec task = contents.task

  require contents.is_complete() and identical(part.task, task) and part.has(object)
  require plan.saves(task.layout(part.frame), part.alone) and task.slot(object).has_plain_byte(at)

  claim plan.copies(at)

  frame_is_planned(contents, part.frame)
  layout = task.layout(part.frame)
  prove plan.covers(at)
  prove every slot in layout.slots {
    every start in at - 7..=at {
      not slot.declares_pointer(start, is_cursor: false)
        and not slot.declares_pointer(start, is_cursor: true)
    }
  }

  prove every field in plan.pointers { plan.has_pointer(field.offset, field.is_cursor) }
}

proof fn step_writes(
  contents: Contents,
  move: Move,
  before: [u8],
  after: [u8],
  part: Part,
  plan: Plan,
  object: Object,
) {
  spec task = contents.task
  spec start = move.start(object.frame)

  require contents.is_complete() and identical(move.task, task)
  require move.follows(before, after, part, plan) and part.has(object)

  claim move.has_object(after, object)

  fixed_slot_is_whole(task, object)
  fields_have_flag_bits(task.layout(part.frame), plan, part.alone)
  prove every at: Int {
    if task.has_plain_byte(object, at) { task.slot(object).has_plain_byte(at) }
  }

  prove every at: Int {
    if task.slot(object).has_plain_byte(at) { after.get(start + at) == task.byte(object.frame, at) }
  } by {
    plain_byte_is_copied(contents, part, plan, object, at)
  }

  prove every at: Int {
    every is_cursor: Bool {
      if task.slot(object).declares_pointer(at, is_cursor) { plan.has_pointer(at, is_cursor) }
    }
  }
}

proof fn plan_is_step(
  contents: Contents,
  move: Move,
  before: [u8],
  after: [u8],
  part: Part,
  plan: Plan,
) {
  require contents.is_complete() and identical(move.task, contents.task)
  require move.follows(before, after, part, plan)
  claim move.is_step(before, after, part)

  prove every object: Object {
    if part.has(object) { move.has_object(after, object) }
  } by {
    step_writes(contents, move, before, after, part, plan, object)
  }

  layout = move.task.layout(part.frame)
  frame_is_planned(contents, part.frame)
  prove every slot in 0..layout.slots.size {
    every i in 0..after.size {
      if is_in_part(layout, part.alone, slot)
          and layout.slots[slot].has_byte(i - move.start(part.frame)) {
        move.covers(Object { frame: part.frame, slot }, i)
      }
    }
  } by {
    fixed_slot_is_whole(move.task, Object { frame: part.frame, slot })
  }

  prove every i in 0..after.size {
    after[i] == before[i] or any slot in 0..layout.slots.size {
      part.has(Object { frame: part.frame, slot })
        and move.covers(Object { frame: part.frame, slot }, i)
    }
  }
}

spec fn Move.spans(self, object: Object, index: Int) -> Bool {
  @task.slot(object).has_byte(index - @start(object.frame))
}

proof fn covered_is_spanned(contents: Contents, move: Move, object: Object) {
  require contents.is_complete() and identical(move.task, contents.task) and move.task.has(object)
  claim every i in 0..1 << 56 {
    if move.covers(object, i) { move.spans(object, i) }
  }

  use_stays_inside(move.task, object)
}

proof fn step_leaves(
  contents: Contents,
  move: Move,
  before: [u8],
  after: [u8],
  part: Part,
  object: Object,
) {
  spec task = contents.task

  require contents.is_complete() and identical(move.task, task) and task.has(object)
  require move.is_step(before, after, part) and not part.has(object) and after.size <= 1 << 56
  require move.has_object(before, object)

  claim move.has_object(after, object)

  prove every other: Object {
    every i in 0..after.size {
      if part.has(other) and move.covers(other, i) { not move.spans(object, i) }
    }
  } by {
    objects_are_apart(contents, object, other)
    covered_is_spanned(contents, move, other)
  }

  objects_are_apart(contents, object, object)
  same_bytes_hold(move, before, after, object)
}

proof fn same_bytes_hold(move: Move, before: [u8], after: [u8], object: Object) {
  spec slot = move.task.slot(object)

  require fits(slot, end_of(slot)) and move.has_object(before, object) and after.size == before.size
  require every i in 0..after.size { not move.spans(object, i) or after[i] == before[i] }

  claim move.has_object(after, object)

  use_stays_inside(move.task, object)
}

proof fn step_restores(contents: Contents, move: Move, before: [u8], after: [u8], part: Part) {
  require contents.is_complete() and identical(move.task, contents.task)
  require move.is_step(before, after, part) and after.size <= 1 << 56
  claim every object: Object {
    if move.task.has(object) and move.has_object(before, object) { move.has_object(after, object) }
  } by {
    if not part.has(object) { step_leaves(contents, move, before, after, part, object) }
  }
}

proof fn restores_live(contents: Contents, move: Move, before: [u8], after: [u8], frame: Int) {
  spec part = Part { task: move.task, frame, alone: none }

  require contents.is_complete() and identical(move.task, contents.task)
  require move.is_step(before, after, part)
    and after.size <= 1 << 56
    and move.has_restored(before, frame, [])

  claim move.has_restored(after, frame + 1, [])

  step_restores(contents, move, before, after, part)
}

proof fn restores_alone(contents: Contents, move: Move, before: [u8], after: [u8], count: Int) {
  spec (kept_alone, frame_count) = (contents.kept_alone, move.task.frames.size)

  require contents.is_complete()
    and identical(move.task, contents.task)
    and 0 <= count < kept_alone.size

  spec part = Part {
    task: move.task,
    frame: kept_alone[count].frame,
    alone: kept_alone[count].slot,
  }

  require move.is_step(before, after, part)
    and after.size <= 1 << 56
    and move.has_restored(before, frame_count, kept_alone[..count])

  claim move.has_restored(after, frame_count, kept_alone[..count + 1])

  step_restores(contents, move, before, after, part)
}

spec fn targets_are_in_room(task: Task) -> Bool {
  every pointer: Pointer {
    if task.points_to_any(pointer) { pointer.target <= task.origin() + task.room_size() }
  }
}

proof fn no_target_is_past_frames(contents: Contents) {
  spec task = contents.task

  require contents.is_complete()

  claim targets_are_in_room(task)

  prove every object: Object {
    if task.has(object) { task.end(object) <= task.frame_end(object.frame) }
  }
}

proof fn object_is_moved(move: Move, moved: Task, object: Object) {
  spec task = move.task

  require moved.has_frames_of(task) and moved.address == move.address
  require task.has(object) and move.has_object(moved.stack, object)
  require targets_are_above_origin(task) and targets_are_in_room(task)
  require move.address + task.room_size() < address_limit(task.slot(object).flag_bits)
  require move.address >= 0

  claim moved.has_values_of(task, object) and moved.has_pointers_of(task, object)

  objects_move_together(move, moved)
  prove every at: Int {
    every is_cursor: Bool {
      if task.has_pointer(object, at, is_cursor) {
        moved.target(object, at) == task.moved_target(
          Pointer { target: task.target(object, at), is_cursor },
          move.address,
        ) and moved.flags(object, at) == task.flags(object, at)
      }
    }
  } by {
    pointer = Pointer { target: task.target(object, at), is_cursor }
    prove task.stores_pointer(object, pointer) and move.has_value(moved.stack, object, at)
    flags_stay_apart(
      task.word(object.frame, at),
      task.slot(object).flag_bits,
      task.moved_target(pointer, move.address),
      moved.word(object.frame, at),
    )
  }
}

proof fn objects_move_together(move: Move, moved: Task) {
  spec task = move.task

  require moved.has_frames_of(task) and moved.address == move.address

  claim every object: Object {
    identical(moved.slot(object), task.slot(object))
      and if task.has(object) {
        moved.frame_start(object.frame) == move.address + move.start(object.frame)
      } else {
        true
      }
  }
}

proof fn move_is_done(contents: Contents, move: Move, moved: Task) {
  spec task = contents.task

  require contents.is_complete() and identical(move.task, task) and moved.address == move.address
  require moved.has_frames_of(task) and task.fits_in(moved.stack.size, moved.address)
  require move.has_restored(moved.stack, task.frames.size, contents.kept_alone)

  require moved.stack.size <= 1 << 56 and task.can_point_at(moved.address + moved.stack.size)

  claim moved.is_move_of(task, move.overwritten)

  moved_is_well_placed(contents, moved)
  no_target_is_past_frames(contents)
  objects_move_together(move, moved)
  prove every object: Object {
    every i in 0..moved.stack.size {
      if task.has(object) and move.covers(object, i) { move.spans(object, i) }
    }
  } by {
    covered_is_spanned(contents, move, object)
  }

  prove every object: Object {
    move.is_done(object, task.frames.size, contents.kept_alone)
      == task.needs(object, :even_in_doubt)
  }

  prove every object: Object {
    if task.needs(object, :even_in_doubt) {
      moved.has_values_of(task, object) and moved.has_pointers_of(task, object)
    }
  } by {
    object_is_moved(move, moved, object)
  }
}
