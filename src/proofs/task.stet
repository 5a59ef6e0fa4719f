// Lemmas about what a task needs.
part of task

pub spec fn Task.is_kept(self, kept_alone: [Object], object: Object) -> Bool {
  @slot(object).is_always_in_use() or kept_alone.has(object)
}

// Each live object is kept, and so is whatever a kept one links to.
pub spec fn Task.is_closed(self, kept_alone: [Object], scope: Scope) -> Bool {
  (every object: Object {
    if @slot(object).is_live { @is_kept(kept_alone, object) }
  })
    and every owner: Object {
      every object: Object {
        if @is_kept(kept_alone, owner) and @links(owner, object, scope) {
          @is_kept(kept_alone, object)
        }
      }
    }
}

proof fn chain_is_needed(task: Task, chain: Chain, object: Object, scope: Scope) {
  claim if task.is_chain_to(chain, object, scope) { task.needs(object, scope) }
}

pub proof fn live_is_needed(task: Task, scope: Scope) {
  claim every object: Object {
    if task.slot(object).is_live { task.needs(object, scope) }
  } by {
    chain_is_needed(task, Chain { objects: [object] }, object, scope)
  }
}

proof fn link_is_needed(task: Task, owner: Object, object: Object, scope: Scope) {
  require task.needs(owner, scope) and task.links(owner, object, scope)
  claim task.needs(object, scope)

  prove every chain: Chain {
    if task.is_chain_to(chain, owner, scope) { task.needs(object, scope) }
  } by {
    chain_is_needed(task, Chain { objects: chain.objects + [object] }, object, scope)
  }
}

pub spec fn Task.needs_all_with(self, target: Object, scope: Scope) -> Bool {
  opaque
  every object: Object {
    if @goes_with(target, object) { @needs(object, scope) }
  }
}

pub proof fn targets_are_needed(task: Task, pointer: Pointer, scope: Scope) {
  require task.uses(pointer, scope)
  claim every target: Object {
    if task.leads_to(pointer, target, scope) { task.needs_all_with(target, scope) }
  }

  prove every owner: Object {
    every object: Object {
      if task.needs(owner, scope)
          and task.stores_pointer(owner, pointer)
          and task.reaches(pointer, object, scope) {
        task.needs(object, scope)
      }
    }
  } by {
    link_is_needed(task, owner, object, scope)
  }
}

pub proof fn length_slot_is_needed(task: Task, array: Object, scope: Scope) {
  require task.needs(array, scope)
  claim task.needs(task.length_slot(array), scope)

  link_is_needed(task, array, task.length_slot(array), scope)
}

pub proof fn only_pointers_keep_dead_arrays(task: Task, array: Object) {
  require task.has_sound_frame(array.frame)
    and task.slot(array).is_dead_array()
    and task.needs(array, :even_in_doubt)
  claim any owner: Object {
    any pointer: Pointer {
      task.stores_pointer(owner, pointer) and task.reaches(pointer, array, :even_in_doubt)
    }
  }

  prove every owner: Object { task.length_slot(owner) != array }
}

pub proof fn closed_has_needed(task: Task, kept_alone: [Object], scope: Scope) {
  require task.is_closed(kept_alone, scope)
  claim every object: Object {
    if task.needs(object, scope) { task.is_kept(kept_alone, object) }
  }

  prove every chain: Chain {
    every object: Object {
      if task.is_chain_to(chain, object, scope) { task.is_kept(kept_alone, object) }
    }
  } by {
    closed_has_chain(task, kept_alone, chain, object, scope, chain.objects.size - 1)
  }
}

proof fn closed_has_chain(
  task: Task,
  kept_alone: [Object],
  chain: Chain,
  end: Object,
  scope: Scope,
  at: Int,
) {
  require task.is_closed(kept_alone, scope) and task.is_chain_to(chain, end, scope)
  require 0 <= at < chain.objects.size
  decreases at
  claim task.is_kept(kept_alone, chain.objects[at])

  if at > 0 {
    closed_has_chain(task, kept_alone, chain, end, scope, at - 1)
  }
}

// What's needed beyond doubt is still needed in the wider scope.
pub proof fn doubt_only_adds(task: Task) {
  claim every object: Object {
    if task.needs(object, :beyond_doubt) { task.needs(object, :even_in_doubt) }
  }
}
