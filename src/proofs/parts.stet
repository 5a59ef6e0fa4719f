// Why a thaw finds each part of a frame, and each of its runs and pointers, where they were saved.
part of thawing

// What one plan is for: one of a task's frames, from `base` on.
spec data Piece { task: Task, frame: Int, base: Int }

spec fn Piece.bytes(self, plan: Plan) -> List<u8> { part_bytes(@task, @frame, @base, plan) }

spec fn Piece.is_at(self, bytes: [u8], at: Int, plan: Plan) -> Bool {
  @task.is_well_placed()
    and 0 <= @frame < @task.frames.size
    and 0 <= @base
    and plan.is_disjoint(@task.layout(@frame).size - @base)
    and appears_at(bytes, @bytes(plan), at)
    and targets_are_above_origin(@task)
}

spec fn targets_are_above_origin(task: Task) -> Bool {
  opaque
  every pointer: Pointer {
    if task.points_to_any(pointer) { 0 <= task.origin() <= pointer.target }
  }
}

spec fn Piece.runs_size(self, plan: Plan, count: Int) -> Int {
  plan.runs[..count.clamp(0, plan.runs.size)].flat_map(
    run => run_bytes(@task, @frame, @base, run)
  ).size
}

spec fn Piece.pointers_size(self, plan: Plan, count: Int) -> Int {
  plan.pointers[..count.clamp(0, plan.pointers.size)].flat_map(
    field => field_bytes(@task, @frame, @base, field)
  ).size
}

// A pointer's old flags and its new address.
spec fn moved_word(task: Task, word: u64, is_cursor: Bool, flag_bits: Int, origin: Int) -> Int {
  pointer = Pointer { target: address_in(word, flag_bits), is_cursor }
  flags_in(word, flag_bits) + task.moved_target(pointer, origin)
}

spec fn has_word(stack: [u8], at: Int, word: Int) -> Bool {
  0 <= at <= stack.size - 8 and stack.load_le64(at) == word
}

spec fn Piece.has_run(self, run: Run, stack: [u8], start: Int) -> Bool {
  every i in start + run.offset..start + run.offset + run.size {
    stack.get(i) == @task.byte(@frame, @base + i - start)
  }
}

spec fn Piece.has_field(self, field: Field, stack: [u8], start: Int, origin: Int) -> Bool {
  word = @task.word(@frame, @base + field.offset)
  has_word(
    stack,
    start + field.offset,
    moved_word(@task, word, field.is_cursor, field.flag_bits, origin),
  )
}

spec fn Piece.is_written(self, plan: Plan, stack: [u8], start: Int, origin: Int) -> Bool {
  (every run in plan.runs { @has_run(run, stack, start) })
    and every field in plan.pointers { @has_field(field, stack, start, origin) }
}

proof fn field_appears(piece: Piece, bytes: [u8], at: Int, plan: Plan, index: Int) {
  spec (task, frame) = (piece.task, piece.frame)
  spec first = at + piece.runs_size(plan, plan.runs.size)

  require piece.is_at(bytes, at, plan) and 0 <= index < plan.pointers.size

  spec field = plan.pointers[index]
  spec flags = flags_bytes(task.word(frame, piece.base + field.offset), field.flag_bits)
  spec pointer = pointer_in(task, frame, piece.base, field)
  spec is_relative = task.points_to_any(pointer)
  spec value = u64.wrap(task.moved_target(pointer, 0))
  claim value == task.moved_target(pointer, 0)
  claim piece.pointers_size(plan, index + 1)
    == piece.pointers_size(plan, index) + flags.size + pointer_bytes(value, is_relative).size
  claim appears_at(bytes, flags, first + piece.pointers_size(plan, index))
  claim appears_at(
    bytes,
    pointer_bytes(value, is_relative),
    first + piece.pointers_size(plan, index) + flags.size,
  )

  piece_appears(
    bytes,
    plan.pointers,
    each => field_bytes(task, frame, piece.base, each),
    first,
    index,
  )
  unfold saved_pointer(task, pointer)
}

// ## The parts in a block

spec fn live_at(block: Block, frame: Int) -> Int {
  contents = block.contents
  contents.live_at()
    + range_list(0, frame).flat_map(each => live_bytes(contents.task, contents.plans, each)).size
}

spec fn alone_at(block: Block, count: Int) -> Int {
  contents = block.contents
  contents.alone_at()
    + all_alone_bytes(
      contents.task,
      contents.plans,
      contents.kept_alone[..count.clamp(0, contents.kept_alone.size)],
    ).size
}

proof fn frame_is_planned(contents: Contents, frame: Int) {
  spec task = contents.task

  require contents.is_complete() and 0 <= frame < task.frames.size

  claim contents.plans.get(layout_id(task, frame)) is some(plan)
    and identical(task.layout(frame), plan.layout)
  claim is_in_order(task.layout(frame)) and targets_are_above_origin(task)
}

proof fn live_appears(block: Block, frame: Int) {
  spec (task, plans) = (block.contents.task, block.contents.plans)

  require 0 <= frame < task.frames.size

  claim plans.get(layout_id(task, frame)) is some(plan)
    and plan.live.saves(task.layout(frame), none)
    and Piece { task, frame, base: 0 }.is_at(block.bytes, live_at(block, frame), plan.live)
    and live_at(block, frame + 1)
      == live_at(block, frame) + part_bytes(task, frame, 0, plan.live).size

  frame_is_planned(block.contents, frame)
  frames = range_list(0, task.frames.size)
  piece_appears(
    block.bytes,
    frames,
    each => live_bytes(task, plans, each),
    block.contents.live_at(),
    frame,
  )
  prove identical(frames[..frame], range_list(0, frame))
  prove identical(frames[..frame + 1], range_list(0, frame + 1))
}

proof fn alone_appears(block: Block, count: Int) {
  spec (task, plans, kept_alone) =
    (block.contents.task, block.contents.plans, block.contents.kept_alone)
  spec at = alone_at(block, count)

  require 0 <= count <= kept_alone.size

  claim (at < block.bytes.size) == (count < kept_alone.size)
  claim if kept_alone.get(count) is some(object) {
    0 <= object.frame < task.frames.size
      and object.frame <= 1 << 56
      and 0 <= object.slot <= 1 << 56
      and plans.get(layout_id(task, object.frame)) is some(frame_plan)
      and frame_plan.slots.get(object.slot) is some(slot)
      and slot.saving.is_for(task.layout(object.frame), object.slot)
      and appears_at(block.bytes, number_bytes(object.frame), at)
      and appears_at(block.bytes, number_bytes(object.slot), at + number_bytes(object.frame).size)
      and appears_at(block.bytes, slot_bytes(task, object, slot.saving), at + name_size(object))
      and alone_at(block, count + 1)
        == at + name_size(object) + slot_bytes(task, object, slot.saving).size
  }

  if kept_alone.get(count) is some(object) {
    frame_is_planned(block.contents, object.frame)
    piece_appears(
      block.bytes,
      kept_alone,
      each => alone_bytes(task, plans, each),
      block.contents.alone_at(),
      count,
    )
  }
}

spec fn name_size(object: Object) -> Int {
  number_bytes(object.frame).size + number_bytes(object.slot).size
}
