// Writes a block's frames into a stack.
part proofs/thawing

import ./block { Block, Frame, LayoutId, Room, add_to_hash, is_addressable, masks_align }
import ./coding { both_appear, number_bytes, piece_appears, read_number, read_pointer }
import ./format {
  Contents, alignment_is_strictest, end_before, hash_of, header_bytes, layout_id, place_bytes,
  places_bytes, room_is_sound, sections_appear,
}
import ./plan { FramePlan, Plan }
import ./task { Task }

pub type ThawError =
  | bad_stack_address
  | stack_misaligned(Room)
  | stack_too_small(Room)
  | other_layouts

ThawError is Shown {
  fn text(self) -> Text {
    match self {
      :bad_stack_address => "the stack is at address 0, or reaches the end of the address space"
      :stack_misaligned(room) => "the stack's address isn't a multiple of {room.alignment}"
      :stack_too_small(room) => "the stack is smaller than the {room.size} bytes that are needed"
      :other_layouts => "the block was frozen with layouts that this freezer doesn't have"
    }
  }
}

// Whether these plans include the ones that the block's frames were frozen by, under the same ids.
pub spec fn are_plans_for(plans: [FramePlan], block: Block) -> Bool {
  every frame in block.task().frames {
    plans.get(Int(frame.layout)) is some(plan)
      and block.contents.plans.get(Int(frame.layout)) is some(original)
      and identical(plan, original)
  }
}

pub fn thaw(plans: [FramePlan], block: Block, edit stack: [u8], address: u64) -> List<Frame>
    fails ThawError {
  spec task = block.task()
  spec is_known = are_plans_for(plans, block)

  claim if fails { stack == old stack }
  claim if succeeds { task.fits_in(stack.size, address) }
  claim if is_known and task.fits_in(stack.size, address) { succeeds }
  claim if is_known and succeeds {
    Task { ..task, stack, address, frames: result }.has_frames_of(task)
      and Task { ..task, stack, address, frames: result }.is_well_placed()
  }

  var at = 0
  header = block.read_header(edit at)
  check_room(header.room, stack.size, address)
  frames = read_frames(plans, block, edit at, header.frame_count, address)

  for frame in frames {
    plan = plans[Int(frame.layout)].live
    restore(plan, block.bytes, edit at, edit stack[Int(frame.address - address)..], address)
  }

  while at < block.bytes.size {
    frame = frames[read_number(block.bytes, edit at)]
    plan = plans[Int(frame.layout)].reached_plan(read_number(block.bytes, edit at))
    restore(plan, block.bytes, edit at, edit stack[Int(frame.address - address)..], address)
  }

  proof if is_known {
    moved_is_well_placed(block.contents, Task { ..task, stack, address, frames })
  }

  frames
}

fn check_room(room: Room, stack_size: Size, address: u64) fails ThawError {
  proved require room.alignment.is_power_of_two()
  claim succeeds
    == (is_addressable(address, stack_size)
      and address % room.alignment == 0
      and stack_size >= room.size)

  proof masks_align(address, room.alignment)
  if not is_addressable(address, stack_size) { fail :bad_stack_address }
  if address & u64(room.alignment - 1) != 0 { fail :stack_misaligned(room) }
  if stack_size < room.size { fail :stack_too_small(room) }
}

fn read_frames(
  plans: [FramePlan],
  block: Block,
  edit at: Int,
  count: Size,
  origin: u64,
) -> List<Frame> fails ThawError {
  spec task = block.task()
  spec is_known = are_plans_for(plans, block)

  proved require at == header_bytes(task).size and count == task.frames.size
  proved require origin + task.room_size() < 1 << 64
  claim if is_known {
    succeeds
      and at == block.contents.live_at()
      and result.size == count
      and are_moved(result, task, origin)
  }

  proof room_is_sound(block.contents)
  bytes = block.bytes
  var frames = List<Frame>(), previous_end = origin, hash = u32(0)
  frames.reserve_exact(count)
  for done in 0..count {
    invariant if is_known {
      at == place_at(task, done)
        and frames.size == done
        and are_moved(frames, task, origin)
        and previous_end - origin == end_before(task, done) - task.origin()
        and hash == hash_of(task, block.contents.plans, done)
    }

    proof place_appears(block, done)
    layout = read_number(bytes, edit at)
    plan = plans.get(layout) else fail :other_layouts

    // These sums wrap only with the wrong layouts, which the hash then refuses.
    address = previous_end +% u64(read_number(bytes, edit at))
    previous_end = address +% u64(plan.size)
    hash = add_to_hash(hash, plan.fingerprint)
    frames.push(Frame { layout: LayoutId(layout), address })
  }

  proof hash_appears(block)
  if bytes.load_le32(at) != hash { fail :other_layouts }
  at += 4
  frames
}

fn restore(plan: Plan, bytes: [u8], edit at: Int, edit frame: [u8], origin: u64) {
  for run in plan.runs {
    frame[run.offset..run.offset + run.size].copy_from(bytes[at..at + run.size])
    at += run.size
  }

  for field in plan.pointers {
    frame.store_le64(field.offset, read_pointer(bytes, edit at, origin))
  }
}
