// Writes a block's frames into a stack.
import ./block { Block, Frame, LayoutId, Room, add_to_hash, is_addressable, read_header }
import ./coding { read_number, read_pointer }
import ./plan { FramePlan, Plan }

pub type ThawError =
  | bad_stack_address
  | stack_misaligned(Room)
  | stack_too_small(Room)
  | other_layouts

ThawError is Shown {
  fn text(self) -> Text {
    match self {
      :bad_stack_address => "the stack is at address 0, or reaches the end of the address space"
      :stack_misaligned(room) => "the stack's address isn't a multiple of {room.alignment}"
      :stack_too_small(room) => "the stack is smaller than the {room.size} bytes that are needed"
      :other_layouts => "the block was frozen with layouts that this freezer doesn't have"
    }
  }
}

pub fn thaw(plans: [FramePlan], block: Block, edit stack: [u8], address: u64) -> List<Frame>
    fails ThawError {
  var at = 0
  header = read_header(block.bytes, edit at)
  check_room(header.room, stack.size, address)
  frames = read_frames(plans, block.bytes, edit at, header.frame_count, address)

  for frame in frames {
    plan = plans[Int(frame.layout)].live
    restore(plan, block.bytes, edit at, edit stack[Int(frame.address - address)..], address)
  }

  while at < block.bytes.size {
    frame = frames[read_number(block.bytes, edit at)]
    plan = plans[Int(frame.layout)].reached_plan(read_number(block.bytes, edit at))
    restore(plan, block.bytes, edit at, edit stack[Int(frame.address - address)..], address)
  }

  frames
}

fn check_room(room: Room, stack_size: Size, address: u64) fails ThawError {
  if not is_addressable(address, stack_size) { fail :bad_stack_address }
  if address & u64(room.alignment - 1) != 0 { fail :stack_misaligned(room) }
  if stack_size < room.size { fail :stack_too_small(room) }
}

fn read_frames(
  plans: [FramePlan],
  bytes: [u8],
  edit at: Int,
  count: Size,
  origin: u64,
) -> List<Frame> fails ThawError {
  var frames = List<Frame>(), previous_end = origin, hash = u32(0)
  frames.reserve_exact(count)
  for _ in 0..count {
    layout = read_number(bytes, edit at)
    plan = plans.get(layout) else fail :other_layouts

    // These sums wrap only with the wrong layouts, which the hash then refuses.
    address = previous_end +% u64(read_number(bytes, edit at))
    previous_end = address +% u64(plan.size)
    hash = add_to_hash(hash, plan.fingerprint)
    frames.push(Frame { layout: LayoutId(layout), address })
  }

  if bytes.load_le32(at) != hash { fail :other_layouts }
  at += 4
  frames
}

fn restore(plan: Plan, bytes: [u8], edit at: Int, edit frame: [u8], origin: u64) {
  for run in plan.runs {
    frame[run.offset..run.offset + run.size].copy_from(bytes[at..at + run.size])
    at += run.size
  }

  for field in plan.pointers {
    frame.store_le64(field.offset, read_pointer(bytes, edit at, origin))
  }
}
