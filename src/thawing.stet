// Writes a block's frames into a stack.
part proofs/frames, proofs/items, proofs/parts, proofs/restoring

import ./block { Block, Frame, LayoutId, Room, add_to_hash }
import ./coding { flags_bytes, number_bytes, piece_appears, pointer_bytes, read_number, read_word }
import ./format {
  Contents, alignment_is_strictest, all_alone_bytes, alone_bytes, case_index, case_is_planned,
  end_before, field_bytes, fields_have_flag_bits, first_items_bytes, frame_bytes, hash_of,
  header_bytes, item_bytes, items_bytes, layout_id, live_bytes, part_bytes, place_bytes,
  plain_items_have_no_pointers, pointer_in, room_is_sound, run_bytes, saved_pointer,
  sections_appear, slot_bytes, wrong_layout_shows,
}
import ./items { ItemPlan, saves_item }
import ./layout {
  Slot, address_in, address_limit, end_of, fits, flags_in, flags_stay_apart, is_in_order,
}
import ./plan { Field, FramePlan, Plan, Run, Saving, is_in_part }
import ./stack_address {
  bad_stack_address_text, is_addressable, is_below_flags, masks_align, plans_give_flag_limit,
}
import ./task {
  Object, Pointer, Task, fixed_slot_is_whole, item_decides, untagged_items_are_whole,
  use_stays_inside,
}

pub type ThawError =
  | bad_stack_address
  | stack_misaligned(Room)
  | stack_too_small(Room)
  | other_layouts

ThawError is Shown {
  fn text(self) -> Text {
    match self {
      :bad_stack_address => bad_stack_address_text
      :stack_misaligned(room) => "the stack's address isn't a multiple of {room.alignment}"
      :stack_too_small(room) => "the stack is smaller than the {room.size} bytes that are needed"
      :other_layouts => "the block was frozen with layouts that this freezer doesn't have"
    }
  }
}

// Whether these plans include the ones that the block's frames were frozen by, under the same ids.
pub spec fn are_plans_for(plans: [FramePlan], block: Block) -> Bool {
  every frame in block.task().frames {
    plans.get(Int(frame.layout)) is some(plan)
      and block.contents.plans.get(Int(frame.layout)) is some(original)
      and identical(plan, original)
  }
}

// Whether just one of the block's frames has another layout here, as far as fingerprints can tell.
pub spec fn has_one_wrong_layout(plans: [FramePlan], block: Block) -> Bool {
  any wrong: Int { block.contents.differs_only_at(plans, wrong) }
}

pub fn thaw(plans: [FramePlan], block: Block, edit stack: [u8], address: u64) -> List<Frame>
    fails ThawError {
  spec task = block.task()
  spec is_known = are_plans_for(plans, block)

  claim if fails { stack == old stack }
  claim if succeeds { task.fits_in(stack.size, address) }
  claim if has_one_wrong_layout(plans, block) { fails }
  claim if is_known and task.fits_in(stack.size, address) {
    succeeds == task.can_point_at(address + stack.size)
  }

  claim if is_known and succeeds {
    Task { ..task, stack, address, frames: result }.is_move_of(task, old stack)
  }

  var at = 0
  header = block.read_header(edit at)
  check_room(header.room, stack.size, address)
  frames = read_frames(plans, block, edit at, header.frame_count, address)
  proof if is_known {
    plans_give_flag_limit(task, plans, frames, address + stack.size)
  }

  if not is_below_flags(plans, frames, address + u64(stack.size)) { fail :bad_stack_address }

  spec move = Move { task, address, overwritten: stack }

  for done, frame in frames {
    invariant if is_known {
      at == live_at(block, done) and move.has_restored(stack, done, [])
    }

    plan = plans[Int(frame.layout)].live
    spec before = stack
    proof live_appears(block, done)
    restore(
      plan,
      block.bytes,
      edit at,
      edit stack,
      Int(frame.address - address),
      address,
      proof_only(Piece { task, frame: done, base: 0 }),
    )
    proof if is_known {
      plan_is_step(
        block.contents,
        move,
        before,
        stack,
        Part { task, frame: done, alone: none },
        plan,
      )
      restores_live(block.contents, move, before, stack, done)
    }
  }

  spec kept_alone = block.contents.kept_alone
  spec var count = 0
  while at < block.bytes.size {
    decreases block.bytes.size - at
    invariant if is_known {
      0 <= count <= kept_alone.size
        and at == alone_at(block, count)
        and move.has_restored(stack, frames.size, kept_alone[..count])
    }

    proof if is_known { alone_appears(block, count) }
    index = read_number(block.bytes, edit at)
    frame = frames[index]
    slot = read_number(block.bytes, edit at)
    spec before = stack
    restore_slot(
      plans[Int(frame.layout)].slots[slot].saving,
      block.bytes,
      edit at,
      edit stack,
      Int(frame.address - address),
      address,
      proof_only(Turn { contents: block.contents, move, object: Object { frame: index, slot } }),
    )
    proof if is_known { restores_alone(block.contents, move, before, stack, count) }

    spec count += 1
  }

  proof if is_known {
    alone_appears(block, count)
    move_is_done(block.contents, move, Task { ..task, stack, address, frames })
  }

  frames
}

fn check_room(room: Room, stack_size: Size, address: u64) fails ThawError {
  proved require room.alignment.is_power_of_two()
  claim succeeds
    == (is_addressable(address, stack_size)
      and address % room.alignment == 0
      and stack_size >= room.size)

  proof masks_align(address, room.alignment)
  if not is_addressable(address, stack_size) { fail :bad_stack_address }
  if address & u64(room.alignment - 1) != 0 { fail :stack_misaligned(room) }
  if stack_size < room.size { fail :stack_too_small(room) }
}

fn read_frames(
  plans: [FramePlan],
  block: Block,
  edit at: Int,
  count: Size,
  origin: u64,
) -> List<Frame> fails ThawError {
  spec task = block.task()
  spec is_known = are_plans_for(plans, block)

  proved require at == header_bytes(task).size and count == task.frames.size
  proved require origin + task.room_size() < 1 << 64
  claim if has_one_wrong_layout(plans, block) { fails }
  claim if is_known {
    succeeds
      and at == block.contents.live_at()
      and result.size == count
      and are_moved(result, task, origin)
  }

  proof room_is_sound(block.contents)
  bytes = block.bytes
  var frames = List<Frame>(), previous_end = origin, hash = u32(0)
  frames.reserve_exact(count)
  for done in 0..count {
    invariant at == place_at(task, done) and hash == hash_of(task, plans, done)
    invariant if is_known {
      frames.size == done
        and are_moved(frames, task, origin)
        and previous_end - origin == end_before(task, done) - task.origin()
        and hash == hash_of(task, block.contents.plans, done)
    }

    proof place_appears(block, done)
    layout = read_number(bytes, edit at)
    plan = plans.get(layout) else fail :other_layouts

    // These sums wrap only with the wrong layouts, which the hash then refuses.
    address = previous_end +% u64(read_number(bytes, edit at))
    previous_end = address +% u64(plan.size)
    hash = add_to_hash(hash, plan.fingerprint)
    frames.push(Frame { layout: LayoutId(layout), address })
  }

  proof hash_appears(block)
  prove every wrong: Int {
    if block.contents.differs_only_at(plans, wrong) {
      hash != hash_of(task, block.contents.plans, count)
    }
  } by {
    wrong_layout_shows(block.contents, plans, wrong, count)
  }

  if bytes.load_le32(at) != hash { fail :other_layouts }
  at += 4
  frames
}

// Writes a slot that was saved by itself, in the frame that's at `start` in the stack.
inline fn restore_slot(
  saving: Saving,
  bytes: [u8],
  edit at: Int,
  edit stack: [u8],
  start: Int,
  origin: u64,
  turn: ProofOnly<Turn>,
) {
  spec task = turn.move.task
  spec object = turn.object
  spec is_next = turn.is_for(start, origin)
    and saving.is_for(task.layout(object.frame), object.slot)
    and appears_at(bytes, slot_bytes(task, object, saving), old at)

  claim at >= old at
  claim if is_next {
    at == old at + slot_bytes(task, object, saving).size and turn.is_done(old stack, stack)
  }

  match saving {
    :with_live => panic("a slot in the live plan isn't saved by itself")
    :whole(plan) => {
      spec before = stack
      proof if is_next { frame_is_planned(turn.contents, object.frame) }
      restore(plan, bytes, edit at, edit stack, start, origin, proof_only(turn.piece(0)))
      proof if is_next {
        plan_is_step(turn.contents, turn.move, before, stack, turn.part(), plan)
      }
    }
    :by_item(items) => restore_items(items.value, bytes, edit at, edit stack, start, origin, turn)
  }
}

fn restore_items(
  items: ItemPlan,
  bytes: [u8],
  edit at: Int,
  edit stack: [u8],
  start: Int,
  origin: u64,
  turn: ProofOnly<Turn>,
) {
  spec task = turn.move.task
  spec object = turn.object
  spec is_next = turn.is_for(start, origin)
    and items.is_for(task.slot(object))
    and appears_at(bytes, items_bytes(task, object, items), old at)

  claim at >= old at
  claim if is_next {
    at == old at + items_bytes(task, object, items).size and turn.is_done(old stack, stack)
  }

  proof if is_next { items_appear(turn, items, bytes, at) }
  count = read_number(bytes, edit at)
  spec (first, before) = (at, stack)
  if items.is_plain() {
    size = count * items.size
    to = start + items.offset
    stack[to..to + size].copy_from(bytes[at..at + size])
    at += size
    proof if is_next { plain_items_are_restored(turn, items, before, stack) }
    return
  }

  for item in 0..count {
    invariant if is_next {
      at == first + first_items_bytes(task, object, items, item).size
        and turn.has_items(before, stack, item)
    }

    proof if is_next { item_appears(turn, items, bytes, first, item) }
    spec earlier = stack
    index = if items.tag is none { 0 } else { read_number(bytes, edit at) }
    if items.cases.get(index) is some(case) {
      base = items.start(item)
      restore(
        case.plan,
        bytes,
        edit at,
        edit stack,
        start + base,
        origin,
        proof_only(turn.piece(base)),
      )
      proof if is_next {
        item_is_restored(turn, item, case.plan, before, earlier, stack)
      }
    } else {
      proof if is_next { stale_item_is_skipped(turn, item, before, stack) }
    }
  }

  proof if is_next { items_end(turn, before, stack) }
}

// Writes one part of the frame, or the item, that's at `start` in the stack.
fn restore(
  plan: Plan,
  bytes: [u8],
  edit at: Int,
  edit stack: [u8],
  start: Int,
  origin: u64,
  piece: ProofOnly<Piece>,
) {
  spec is_next = piece.is_at(bytes, old at, plan)

  claim at >= old at
  claim every i in 0..stack.size { plan.covers(i - start) or stack[i] == (old stack)[i] }
  claim if is_next {
    at == old at + piece.bytes(plan).size and piece.is_written(plan, stack, start, origin)
  }

  for done, run in plan.runs {
    // Only the runs have been written.
    invariant every i in 0..stack.size { plan.copies(i - start) or stack[i] == (old stack)[i] }
    invariant if is_next {
      at == old at + piece.runs_size(plan, done)
        and every k in 0..done { piece.has_run(plan.runs[k], stack, start) }
    }

    to = start + run.offset
    stack[to..to + run.size].copy_from(bytes[at..at + run.size])
    at += run.size
  }

  spec with_runs = stack
  for done, field in plan.pointers {
    // No pointer shares a byte with a run, so those stay as they are.
    invariant every i in 0..stack.size { plan.repairs(i - start) or stack[i] == with_runs[i] }
    invariant if is_next {
      at == old at + piece.runs_size(plan, plan.runs.size) + piece.pointers_size(plan, done)
        and every k in 0..done { piece.has_field(plan.pointers[k], stack, start, origin) }
    }

    proof if is_next { field_appears(piece, bytes, old at, plan, done) }
    stack.store_le64(start + field.offset, read_word(bytes, edit at, origin, field.flag_bits))
  }
}
