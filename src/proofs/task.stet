// Lemmas about what a task needs.
part of task

pub spec fn Task.is_kept(self, reached: [Object], object: Object) -> Bool {
  @slot(object).is_always_in_use() or reached.has(object)
}

// Each live object is kept, and so is whatever a kept one links to.
pub spec fn Task.is_closed(self, reached: [Object], surely: Bool) -> Bool {
  (every object: Object {
    if @slot(object).is_live { @is_kept(reached, object) }
  })
    and every owner: Object {
      every object: Object {
        if @is_kept(reached, owner) and @links(owner, object, surely) { @is_kept(reached, object) }
      }
    }
}

proof fn chain_is_needed(task: Task, chain: Chain, object: Object, surely: Bool) {
  claim if task.is_chain_to(chain, object, surely) { task.needs(object, surely) }
}

pub proof fn live_is_needed(task: Task, surely: Bool) {
  claim every object: Object {
    if task.slot(object).is_live { task.needs(object, surely) }
  } by {
    chain_is_needed(task, Chain { objects: [object] }, object, surely)
  }
}

proof fn link_is_needed(task: Task, owner: Object, object: Object, surely: Bool) {
  require task.needs(owner, surely) and task.links(owner, object, surely)
  claim task.needs(object, surely)

  prove every chain: Chain {
    if task.is_chain_to(chain, owner, surely) { task.needs(object, surely) }
  } by {
    chain_is_needed(task, Chain { objects: chain.objects + [object] }, object, surely)
  }
}

pub spec fn Task.needs_all_with(self, target: Object, surely: Bool) -> Bool {
  opaque
  every object: Object {
    if @goes_with(target, object) { @needs(object, surely) }
  }
}

pub proof fn targets_are_needed(task: Task, pointer: Pointer, surely: Bool) {
  require task.uses(pointer, surely)
  claim every target: Object {
    if task.leads_to(pointer, target, surely) { task.needs_all_with(target, surely) }
  }

  prove every owner: Object {
    every object: Object {
      if task.needs(owner, surely)
          and task.holds(owner, pointer)
          and task.reaches(pointer, object, surely) {
        task.needs(object, surely)
      }
    }
  } by {
    link_is_needed(task, owner, object, surely)
  }
}

pub proof fn length_slot_is_needed(task: Task, array: Object, surely: Bool) {
  require task.needs(array, surely)
  claim task.needs(task.length_slot(array), surely)

  link_is_needed(task, array, task.length_slot(array), surely)
}

pub proof fn only_pointers_keep_dead_arrays(task: Task, array: Object) {
  require task.has_sound_frame(array.frame)
    and task.slot(array).is_dead_array()
    and task.needs(array, false)
  claim any owner: Object {
    any pointer: Pointer {
      task.holds(owner, pointer) and task.reaches(pointer, array, false)
    }
  }

  prove every owner: Object { task.length_slot(owner) != array }
}

pub proof fn closed_has_needed(task: Task, reached: [Object], surely: Bool) {
  require task.is_closed(reached, surely)
  claim every object: Object {
    if task.needs(object, surely) { task.is_kept(reached, object) }
  }

  prove every chain: Chain {
    every object: Object {
      if task.is_chain_to(chain, object, surely) { task.is_kept(reached, object) }
    }
  } by {
    closed_has_chain(task, reached, chain, object, surely, chain.objects.size - 1)
  }
}

proof fn closed_has_chain(
  task: Task,
  reached: [Object],
  chain: Chain,
  end: Object,
  surely: Bool,
  at: Int,
) {
  require task.is_closed(reached, surely) and task.is_chain_to(chain, end, surely)
  require 0 <= at < chain.objects.size
  decreases at
  claim task.is_kept(reached, chain.objects[at])

  if at > 0 { closed_has_chain(task, reached, chain, end, surely, at - 1) }
}

pub proof fn surely_needed_is_needed(task: Task) {
  claim every object: Object {
    if task.needs(object, true) { task.needs(object, false) }
  }
}
