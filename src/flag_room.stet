// Refuses a thaw that would put a pointer's new address into its flag bits. A block has no bytes to
// spare for saying how high it can go, so this reads its pointers before anything is written.
part of thawing

// Whether frames that end at this address are high enough to need the check, which is rare.
inline fn may_reach_flags(plans: [FramePlan], frames: [Frame], end: u64) -> Bool {
  claim result or are_below_flags(plans, frames, end)

  end > highest_address(max_flag_bits)
    and frames.any(frame => end > highest_address(plans[Int(frame.layout)].flag_bits))
}

// The block's first live plan is at `from`.
fn check_flag_room(
  plans: [FramePlan],
  block: Block,
  from: Int,
  frames: [Frame],
  origin: u64,
  move: ProofOnly<Move>,
) fails ThawError {
  spec task = block.task()
  spec reached = block.contents.reached
  spec is_known = are_plans_for(plans, block)

  proved require identical(move.task, task) and move.address == origin
  proved require if is_known {
    from == live_at(block, 0)
      and frames.size == task.frames.size
      and are_moved(frames, task, origin)
  }

  claim if is_known { succeeds == task.has_flag_room(origin) }

  proof kept_have_flag_room(block.contents, origin)
  var at = from
  for done, frame in frames {
    invariant if is_known { at == live_at(block, done) and move.has_checked(done, []) }

    plan = plans[Int(frame.layout)].live
    proof if is_known {
      live_appears(block, done)
      plan_has_flag_room(block.contents, Part { task, frame: done, alone: none }, plan, origin)
    }

    check_plan(plan, block.bytes, edit at, origin, proof_only(Piece { task, frame: done, base: 0 }))
  }

  spec var count = 0
  while at < block.bytes.size {
    decreases block.bytes.size - at
    invariant if is_known {
      0 <= count <= reached.size
        and at == reached_at(block, count)
        and move.has_checked(frames.size, reached[..count])
    }

    proof if is_known { reached_appears(block, count) }
    frame = read_number(block.bytes, edit at)
    slot = read_number(block.bytes, edit at)
    check_slot(
      plans[Int(frames[frame].layout)].slots[slot].saving,
      block.bytes,
      edit at,
      origin,
      proof_only(Turn { contents: block.contents, move, object: Object { frame, slot } }),
    )

    spec count += 1
  }

  proof if is_known { reached_appears(block, count) }
}

fn check_slot(saving: Saving, bytes: [u8], edit at: Int, origin: u64, turn: ProofOnly<Turn>)
    fails ThawError {
  spec task = turn.move.task
  spec object = turn.object
  spec is_next = turn.is_for(turn.start(), origin)
    and saving.is_for(task.layout(object.frame), object.slot)
    and appears_at(bytes, slot_bytes(task, object, saving), old at)

  claim at >= old at
  claim if is_next { succeeds == task.has_flag_room_in(object, origin) }
  claim if is_next and succeeds { at == old at + slot_bytes(task, object, saving).size }

  match saving {
    :with_live => panic("a slot in the live plan isn't saved by itself")
    :whole(plan) => {
      proof if is_next {
        frame_is_planned(turn.contents, object.frame)
        plan_has_flag_room(turn.contents, turn.part(), plan, origin)
      }

      check_plan(plan, bytes, edit at, origin, proof_only(turn.piece(0)))
    }
    :by_item(items) => check_items(items.value, bytes, edit at, origin, turn)
  }
}

fn check_items(items: ItemPlan, bytes: [u8], edit at: Int, origin: u64, turn: ProofOnly<Turn>)
    fails ThawError {
  spec task = turn.move.task
  spec object = turn.object
  spec is_next = turn.is_for(turn.start(), origin)
    and items.is_for(task.slot(object))
    and appears_at(bytes, items_bytes(task, object, items), old at)

  claim at >= old at
  claim if is_next { succeeds == task.has_flag_room_in(object, origin) }
  claim if is_next and succeeds { at == old at + items_bytes(task, object, items).size }

  proof if is_next {
    items_appear(turn, items, bytes, at)
    items_have_flag_room(turn, items)
  }

  count = read_number(bytes, edit at)
  if items.is_plain() {
    at += count * items.size
    return
  }

  spec first = at
  for item in 0..count {
    invariant if is_next {
      at == first + first_items_bytes(task, object, items, item).size
        and every i in 0..item { turn.has_flag_room_at(i) }
    }

    proof if is_next {
      item_appears(turn, items, bytes, first, item)
      item_has_flag_room(turn, items, item)
    }

    index = if items.tag is none { 0 } else { read_number(bytes, edit at) }
    if items.cases.get(index) is some(case) {
      spec piece = turn.piece(turn.slot().item_start(item))
      check_plan(case.plan, bytes, edit at, origin, proof_only(piece))
    }
  }
}

fn check_plan(plan: Plan, bytes: [u8], edit at: Int, origin: u64, piece: ProofOnly<Piece>)
    fails ThawError {
  spec is_next = piece.is_at(bytes, old at, plan)

  claim at >= old at
  claim if is_next { succeeds == piece.has_flag_room(plan, origin) }
  claim if is_next and succeeds { at == old at + piece.bytes(plan).size }

  for done, run in plan.runs {
    invariant if is_next { at == old at + piece.runs_size(plan, done) }

    at += run.size
  }

  for done, field in plan.pointers {
    invariant if is_next {
      at == old at + piece.runs_size(plan, plan.runs.size) + piece.pointers_size(plan, done)
        and every k in 0..done { piece.has_flag_room_at(plan.pointers[k], origin) }
    }

    proof if is_next { field_appears(piece, bytes, old at, plan, done) }
    _ = read_flags(bytes, edit at, field.flag_bits)
    if read_pointer(bytes, edit at, origin) > highest_address(field.flag_bits) {
      fail :bad_stack_address
    }
  }
}
