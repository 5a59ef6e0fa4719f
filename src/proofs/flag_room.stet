// Why a block's pointers fit below their flags just if the task's needed pointers do.
part of thawing

spec fn Piece.has_flag_room_at(self, field: Field, origin: Int) -> Bool {
  @task.moved_target(pointer_in(@task, @frame, @base, field), origin)
    < address_limit(field.flag_bits)
}

spec fn Piece.has_flag_room(self, plan: Plan, origin: Int) -> Bool {
  every field in plan.pointers { @has_flag_room_at(field, origin) }
}

spec fn Turn.has_flag_room_at(self, item: Int) -> Bool {
  every pointer: Pointer {
    if item_holds(@move.task, @object, item, pointer) {
      @move.task.moved_target(pointer, @move.address) < address_limit(@slot().flag_bits)
    }
  }
}

// The first frames' live plans have been checked, and so have these other slots.
spec fn Move.has_checked(self, frame_count: Int, reached: [Object]) -> Bool {
  every object: Object {
    if @is_done(object, frame_count, reached) { @task.has_flag_room_in(object, @address) }
  }
}

proof fn kept_have_flag_room(contents: Contents, origin: Int) {
  spec task = contents.task

  require contents.is_complete()

  claim task.has_flag_room(origin) == every object: Object {
    if task.is_kept(contents.reached, object) { task.has_flag_room_in(object, origin) }
  }
}

proof fn plan_has_flag_room(contents: Contents, part: Part, plan: Plan, origin: Int) {
  spec (task, frame) = (contents.task, part.frame)

  require contents.is_complete() and identical(part.task, task) and 0 <= frame < task.frames.size
  require is_plan_of_fixed(task, frame, plan, part.alone)

  claim Piece { task, frame, base: 0 }.has_flag_room(plan, origin) == every object: Object {
    if part.has(object) { task.has_flag_room_in(object, origin) }
  }

  plan_has_pointers(task, frame, plan, part.alone)
}

proof fn item_has_flag_room(turn: Turn, items: ItemPlan, item: Int) {
  spec (task, object, slot) = (turn.move.task, turn.object, turn.slot())

  require turn.is_sound() and items.is_for(slot) and 0 <= item < turn.count()

  claim turn.has_flag_room_at(item)
    == if items.cases.get(case_index(task, object, items, item)) is some(case) {
      turn.piece(slot.item_start(item)).has_flag_room(case.plan, turn.move.address)
    }

  case_is_planned(task, object, items, item)
  if items.cases.get(case_index(task, object, items, item)) is some(case) {
    item_has_fields(task, object, item, case.plan)
  }
}

proof fn items_have_flag_room(turn: Turn, items: ItemPlan) {
  spec (task, object) = (turn.move.task, turn.object)

  require turn.is_sound() and items.is_for(turn.slot())

  claim task.has_flag_room_in(object, turn.move.address)
    == every item in 0..turn.count() { turn.has_flag_room_at(item) }
  claim if items.is_plain() { task.has_flag_room_in(object, turn.move.address) }

  turn_fits(turn)
  items_hold(task, object)
  if items.is_plain() { plain_items_have_no_pointers(task, object, items) }
}

// ## When the check can be skipped

spec fn are_below_flags(plans: [FramePlan], frames: [Frame], end: Int) -> Bool {
  every frame in frames {
    if plans.get(Int(frame.layout)) is some(plan) { end < address_limit(plan.flag_bits) }
  }
}

proof fn frames_are_low(plans: [FramePlan], block: Block, frames: [Frame], origin: Int) {
  spec task = block.task()
  spec end = origin + task.room_size()

  require are_plans_for(plans, block) and end < 1 << 64 and are_below_flags(plans, frames, end)
  require frames.size == task.frames.size and are_moved(frames, task, origin)

  claim task.can_point_at(end)

  prove every object: Object {
    if task.has(object) { end < address_limit(task.slot(object).flag_bits) }
  } by {
    limit_falls(task.slot(object).flag_bits, plans[layout_id(task, object.frame)].flag_bits)
  }
}

// No pointer leads past the end of the frames.
proof fn low_frames_have_flag_room(contents: Contents, origin: Int) {
  spec task = contents.task

  require contents.is_complete()

  claim if task.can_point_at(origin + task.room_size()) { task.has_flag_room(origin) }

  prove every object: Object {
    if task.has(object) { task.end(object) <= task.frame_end(object.frame) }
  } by {
    frame_is_planned(contents, object.frame)
  }

  prove every pointer: Pointer {
    if task.points_to_any(pointer) { pointer.target <= task.origin() + task.room_size() }
  }
}
