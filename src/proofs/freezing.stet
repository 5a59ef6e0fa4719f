// What holds while a freeze searches for the slots to keep.
part of freezing

spec fn are_places_of(task: Task, places: [Place]) -> Bool {
  places.size == task.frames.size and every i in 0..places.size { is_place_of(task, places, i) }
}

spec fn is_place_of(task: Task, places: [Place], frame: Int) -> Bool {
  places.get(frame) is some(place)
    and task.frames.get(frame) is some(found)
    and place.layout == Int(found.layout)
    and place.start == task.frame_start(frame) - task.address
    and place.end == task.frame_end(frame) - task.address
    and every i in 0..frame {
      places[i].first_slot + task.layout(i).slots.size <= place.first_slot
    }
}

spec fn SlotId.object(self) -> Object { Object { frame: @frame, slot: @slot } }

spec fn SlotId.is_in(self, task: Task, places: [Place]) -> Bool {
  places.get(@frame) is some(place)
    and @slot < task.layout(@frame).slots.size
    and @number == place.first_slot + @slot
}

spec fn objects_of(ids: [SlotId]) -> List<Object> { ids.map(id => id.object()) }

spec fn names(id: SlotId?, object: Object) -> Bool {
  id is some(found) and found.object() == object
}

spec fn has_marks_for(task: Task, places: [Place], mark_count: Int) -> Bool {
  every i, place in places { place.first_slot + task.layout(i).slots.size <= mark_count }
}

spec fn marks_match(marks: [Bool], kept_alone: [SlotId]) -> Bool {
  (every id in kept_alone { marks.get(id.number) == true }) and every number, is_marked in marks {
    if is_marked {
      any id in kept_alone { id.number == number }
    }
  }
}

spec fn Workspace.is_searching(self, task: Task) -> Bool {
  @has_only_needed(task) and keeps_arrays_together(task, objects_of(@kept_alone))
}

// All that has been found is needed.
spec fn Workspace.has_only_needed(self, task: Task) -> Bool {
  are_places_of(task, @places)
    and has_marks_for(task, @places, @is_kept_alone.size)
    and (every id in @kept_alone {
      id.is_in(task, @places)
        and task.needs(id.object(), @scope)
        and not task.slot(id.object()).is_always_in_use()
    })
    and every id in @in_doubt {
      id.is_in(task, @places) and task.needs_all_with(id.object(), :even_in_doubt)
    }
}

spec fn Workspace.can_save(self, task: Task, id: SlotId) -> Bool {
  @is_searching(task) and id.is_in(task, @places) and task.needs(id.object(), @scope)
}

spec data Found { kept_alone: List<Object>, in_doubt: List<Object>, scope: Scope }

spec fn Workspace.found(self) -> Found {
  Found { kept_alone: objects_of(@kept_alone), in_doubt: objects_of(@in_doubt), scope: @scope }
}

// The dead arrays that go with the object have been found.
spec fn has_arrays_with(task: Task, kept_alone: [Object], object: Object) -> Bool {
  every array: Object {
    if task.slot(array).is_dead_array() and task.goes_with(object, array) { kept_alone.has(array) }
  }
}

spec fn keeps_arrays_together(task: Task, kept_alone: [Object]) -> Bool {
  opaque
  every array in kept_alone {
    if task.slot(array).is_dead_array() { has_arrays_with(task, kept_alone, array) }
  }
}

spec fn Found.has_reached(self, task: Task, target: Object) -> Bool {
  task.is_kept(@kept_alone, target) and has_arrays_with(task, @kept_alone, target)
}

spec fn Found.has_reached_in_doubt(self, task: Task, count: Int) -> Bool {
  count <= @in_doubt.size and every i in 0..count { @has_reached(task, @in_doubt[i]) }
}

// What the pointer leads to has been reached, or else it's listed as in doubt.
spec fn Found.has_targets(self, task: Task, pointer: Pointer) -> Bool {
  opaque
  every object: Object {
    if task.points_to(pointer, object) {
      @has_reached(task, object)
        or (not task.leads_to(pointer, object, :beyond_doubt) and @in_doubt.has(object))
    }
  }
}

spec fn Found.has_dealt_with(self, task: Task, pointer: Pointer) -> Bool {
  @has_targets(task, pointer) and not (@scope is :beyond_doubt and task.is_stray(pointer))
}

spec fn Found.has_followed_plan(self, task: Task, frame: Int, base: Int, plan: Plan) -> Bool {
  every field in plan.pointers { @has_dealt_with(task, pointer_in(task, frame, base, field)) }
}

// Its pointers in use have been followed, and its length and tags have been judged.
spec fn Found.has_read(self, task: Task, owner: Object) -> Bool {
  not (@scope is :beyond_doubt and task.is_faulty(owner)) and every pointer: Pointer {
    if task.stores_pointer(owner, pointer) { @has_dealt_with(task, pointer) }
  }
}

spec fn Found.has_read_item(self, task: Task, owner: Object, item: Int) -> Bool {
  (@scope is :even_in_doubt or task.slot(owner).has_case(task.tag(owner, item)))
    and every pointer: Pointer {
      if item_stores_pointer(task, owner, item, pointer) { @has_dealt_with(task, pointer) }
    }
}

spec fn Found.has_followed_from(self, task: Task, owner: Object) -> Bool {
  @has_read(task, owner) and task.is_kept(@kept_alone, task.length_slot(owner))
}

// If the object is live, it has been followed with its frame's live plan, or else waits its turn.
spec fn Found.has_started(self, task: Task, object: Object) -> Bool {
  if task.slot(object).is_always_in_use() {
    @has_followed_from(task, object)
  } else {
    not task.slot(object).is_live or @kept_alone.has(object)
  }
}

// The live plans have been followed, and so have the first `count` other slots.
spec fn Found.has_followed(self, task: Task, count: Int) -> Bool {
  count <= @kept_alone.size
    and (every owner: Object { @has_started(task, owner) })
    and every i in 0..count { @has_followed_from(task, @kept_alone[i]) }
}

spec fn Found.extends(self, task: Task, earlier: Found) -> Bool {
  earlier.kept_alone.is_prefix_of(@kept_alone) and every pointer: Pointer {
    if earlier.has_targets(task, pointer) { @has_targets(task, pointer) }
  }
}

proof fn finds_add_up(task: Task, earlier: Found, later: Found) {
  require earlier.kept_alone.is_prefix_of(later.kept_alone)
  require earlier.in_doubt.is_prefix_of(later.in_doubt)
  claim later.extends(task, earlier)
}

// Once every pointer has been followed, nothing that's needed is left out.
proof fn search_is_over(task: Task, found: Found) {
  require found.has_followed(task, found.kept_alone.size)
  require found.scope is :beyond_doubt or found.has_reached_in_doubt(task, found.in_doubt.size)
  claim every object: Object {
    if task.needs(object, found.scope) { task.is_kept(found.kept_alone, object) }
  }

  claim every pointer: Pointer {
    not (found.scope is :beyond_doubt
      and task.uses(pointer, :beyond_doubt)
      and task.is_stray(pointer))
  }

  claim every object: Object {
    not (found.scope is :beyond_doubt
      and task.needs(object, :beyond_doubt)
      and task.is_faulty(object))
  }

  closed_has_needed(task, found.kept_alone, found.scope)
}

proof fn objects_are_in_stack(source: Source, places: [Place]) {
  require are_places_of(source.task, places)
  claim every object: Object {
    if source.task.start(object) < source.task.end(object) {
      0 <= object.frame < places.size
        and source.address + places[object.frame].start <= source.task.start(object)
        and source.task.end(object)
          <= source.address + places[object.frame].end
          <= source.address + source.stack.size
    }
  }
}

// What `out` holds once the first `count` of the slots that are kept alone have been saved.
spec fn Workspace.has_written(self, source: Source, count: Int) -> Bool {
  0 <= count <= @kept_alone.size
    and @out
      == Contents {
        task: source.task,
        plans: source.plans,
        kept_alone: objects_of(@kept_alone)[..count],
      }.bytes()
}

proof fn one_more_alone(task: Task, plans: [FramePlan], kept_alone: [Object], object: Object) {
  claim Contents { task, plans, kept_alone: kept_alone + [object] }.bytes()
    == Contents { task, plans, kept_alone }.bytes() + alone_bytes(task, plans, object)
}
