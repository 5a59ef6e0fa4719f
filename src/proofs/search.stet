// What holds while a freeze searches for the slots to keep.
part of search

// What a search has found so far.
pub spec data Found { kept_alone: List<Object>, in_doubt: List<Object>, scope: Scope }

pub spec fn Search.found(self) -> Found {
  Found { kept_alone: @kept_alone.objects(), in_doubt: objects_of(@in_doubt), scope: @scope }
}

pub spec fn Found.has_reached(self, task: Task, target: Object) -> Bool {
  task.is_kept(@kept_alone, target) and has_arrays_with(task, @kept_alone, target)
}

pub spec fn Found.has_reached_in_doubt(self, task: Task, count: Int) -> Bool {
  count <= @in_doubt.size and every i in 0..count { @has_reached(task, @in_doubt[i]) }
}

// What the pointer leads to has been reached, or else it's listed as in doubt.
pub spec fn Found.has_targets(self, task: Task, pointer: Pointer) -> Bool {
  opaque
  every object: Object {
    if task.points_to(pointer, object) {
      @has_reached(task, object)
        or (not task.leads_to(pointer, object, :beyond_doubt) and @in_doubt.has(object))
    }
  }
}

pub spec fn Found.has_dealt_with(self, task: Task, pointer: Pointer) -> Bool {
  @has_targets(task, pointer) and not (@scope is :beyond_doubt and task.is_stray(pointer))
}

pub spec fn Found.has_followed_plan(self, task: Task, frame: Int, base: Int, plan: Plan) -> Bool {
  every field in plan.pointers { @has_dealt_with(task, pointer_in(task, frame, base, field)) }
}

// Its pointers in use have been followed, and its length and tags have been judged.
pub spec fn Found.has_read(self, task: Task, owner: Object) -> Bool {
  not (@scope is :beyond_doubt and task.is_faulty(owner)) and every pointer: Pointer {
    if task.stores_pointer(owner, pointer) { @has_dealt_with(task, pointer) }
  }
}

pub spec fn Found.has_read_item(self, task: Task, owner: Object, item: Int) -> Bool {
  (@scope is :even_in_doubt or task.slot(owner).has_case(task.tag(owner, item)))
    and every pointer: Pointer {
      if item_stores_pointer(task, owner, item, pointer) { @has_dealt_with(task, pointer) }
    }
}

pub spec fn Found.has_followed_from(self, task: Task, owner: Object) -> Bool {
  @has_read(task, owner) and task.is_kept(@kept_alone, task.length_slot(owner))
}

// If the object is live, it has been followed with its frame's live plan, or else waits its turn.
pub spec fn Found.has_started(self, task: Task, object: Object) -> Bool {
  if task.slot(object).is_always_in_use() {
    @has_followed_from(task, object)
  } else {
    not task.slot(object).is_live or @kept_alone.has(object)
  }
}

// The live plans have been followed, and so have the first `count` other slots.
pub spec fn Found.has_followed(self, task: Task, count: Int) -> Bool {
  count <= @kept_alone.size
    and (every owner: Object { @has_started(task, owner) })
    and every i in 0..count { @has_followed_from(task, @kept_alone[i]) }
}

pub spec fn Found.extends(self, task: Task, earlier: Found) -> Bool {
  earlier.kept_alone.is_prefix_of(@kept_alone) and every pointer: Pointer {
    if earlier.has_targets(task, pointer) { @has_targets(task, pointer) }
  }
}

proof fn finds_add_up(task: Task, earlier: Found, later: Found) {
  require earlier.kept_alone.is_prefix_of(later.kept_alone)
  require earlier.in_doubt.is_prefix_of(later.in_doubt)
  claim later.extends(task, earlier)
}

proof fn live_by_item_are_needed(task: Task, frame: Int, kept: [Size]) {
  require are_live_by_item(kept, task.layout(frame))
  claim every slot in kept {
    task.slot(Object { frame, slot }).is_live and task.needs(Object { frame, slot }, :beyond_doubt)
  }

  live_is_needed(task, :beyond_doubt)
}

// Once every pointer has been followed, nothing that's needed is left out.
pub proof fn search_is_over(task: Task, found: Found) {
  require found.has_followed(task, found.kept_alone.size)
  require found.scope is :beyond_doubt or found.has_reached_in_doubt(task, found.in_doubt.size)
  claim every object: Object {
    if task.needs(object, found.scope) { task.is_kept(found.kept_alone, object) }
  }

  claim every pointer: Pointer {
    not (found.scope is :beyond_doubt
      and task.uses(pointer, :beyond_doubt)
      and task.is_stray(pointer))
  }

  claim every object: Object {
    not (found.scope is :beyond_doubt
      and task.needs(object, :beyond_doubt)
      and task.is_faulty(object))
  }

  closed_has_needed(task, found.kept_alone, found.scope)
}
