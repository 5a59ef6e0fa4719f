// Why following the plans finds just the pointers that are in use, and writes the whole block.
part of saving

spec fn uses_pointers_of(task: Task, frame: Int, base: Int, plan: Plan, scope: Scope) -> Bool {
  every field in plan.pointers { task.uses(pointer_in(task, frame, base, field), scope) }
}

// ## Fixed slots

proof fn plan_is_used(task: Task, frame: Int, plan: Plan, alone: Int?, scope: Scope) {
  require is_plan_of_fixed(task, frame, plan, alone)
  require every slot in 0..task.layout(frame).slots.size {
    if is_in_part(task.layout(frame), alone, slot) { task.needs(Object { frame, slot }, scope) }
  }

  claim uses_pointers_of(task, frame, 0, plan, scope) and plan.is_disjoint(task.layout(frame).size)

  plan_has_pointers(task, frame, plan, alone)
}

proof fn plan_is_followed(task: Task, found: Found, frame: Int, plan: Plan, alone: Int?) {
  require is_plan_of_fixed(task, frame, plan, alone)
    and found.has_followed_plan(task, frame, 0, plan)
  claim every owner: Object {
    if owner.frame == frame and is_in_part(task.layout(frame), alone, owner.slot) {
      found.has_read(task, owner)
    }
  } by {
    plan_has_pointers(task, frame, plan, alone)
  }
}

proof fn frame_is_started(task: Task, found: Found, frame: Int, live: Plan) {
  require is_plan_of_fixed(task, frame, live, none)
    and found.has_followed_plan(task, frame, 0, live)
  require every object: Object {
    if object.frame == frame and task.slot(object).is_live {
      task.is_kept(found.kept_alone, object)
    }
  }

  claim every owner: Object {
    if owner.frame == frame { found.has_started(task, owner) }
  }

  plan_is_followed(task, found, frame, live, none)
}

// ## Items

proof fn item_is_used(task: Task, object: Object, item: Int, plan: Plan, scope: Scope) {
  spec slot = task.slot(object)
  spec base = slot.item_start(item)

  require is_readable(task, object) and 0 <= item < task.item_count(object)
  require saves_item(plan, slot, task.tag(object, item)) and task.needs(object, scope)

  claim plan.is_disjoint(task.layout(object.frame).size - base)
  claim uses_pointers_of(task, object.frame, base, plan, scope)

  item_decides(task, object, item)
  prove plan.is_disjoint(slot.size)
  prove every field in plan.pointers {
    task.stores_pointer(object, pointer_in(task, object.frame, base, field))
  } by {
    prove plan.has_pointer(field.offset, field.is_cursor)
    prove task.has_pointer(object, base + field.offset, field.is_cursor)
  }
}

proof fn item_is_followed(task: Task, found: Found, object: Object, item: Int, plan: Plan) {
  spec slot = task.slot(object)

  require saves_item(plan, slot, task.tag(object, item)) and slot.has_case(task.tag(object, item))
  require found.has_followed_plan(task, object.frame, slot.item_start(item), plan)

  claim found.has_read_item(task, object, item)
}

proof fn items_are_read(task: Task, found: Found, object: Object) {
  spec slot = task.slot(object)

  require is_readable(task, object)
    and not (found.scope is :beyond_doubt and task.length(object) > slot.count)
  require every item in 0..task.item_count(object) { found.has_read_item(task, object, item) }

  claim found.has_read(task, object)
}

// ## The block so far

// What `out` holds once the first `count` of the slots that are kept alone have been saved.
spec fn Writer.has_written(self, source: Source, count: Int) -> Bool {
  0 <= count <= @search.kept_alone.ids.size
    and @out
      == Contents {
        task: source.task,
        plans: source.plans,
        kept_alone: @search.kept_alone.objects()[..count],
      }.bytes()
}

proof fn one_more_alone(task: Task, plans: [FramePlan], kept_alone: [Object], object: Object) {
  claim Contents { task, plans, kept_alone: kept_alone + [object] }.bytes()
    == Contents { task, plans, kept_alone }.bytes() + alone_bytes(task, plans, object)
}
