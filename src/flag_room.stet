// Refuses a thaw that would put a pointer's new address into its flag bits. A block has no bytes to
// spare for saying how high it can go, so this reads its pointers before anything is written.
part of thawing

// Whether frames that end at this address are high enough to need the check, which is rare.
inline fn may_reach_flags(plans: [FramePlan], frames: [Frame], end: u64) -> Bool {
  end > highest_address(max_flag_bits)
    and frames.any(frame => end > highest_address(plans[Int(frame.layout)].flag_bits))
}

// The block's first live plan is at `from`.
fn check_flag_room(plans: [FramePlan], block: Block, from: Int, frames: [Frame], origin: u64)
    fails ThawError {
  var at = from
  for frame in frames {
    check_plan(plans[Int(frame.layout)].live, block.bytes, edit at, origin)
  }

  while at < block.bytes.size {
    frame = frames[read_number(block.bytes, edit at)]
    slot = read_number(block.bytes, edit at)
    match plans[Int(frame.layout)].slots[slot].saving {
      :with_live => panic("a slot in the live plan isn't saved by itself")
      :whole(plan) => check_plan(plan, block.bytes, edit at, origin)
      :by_item(items) => check_items(items.value, block.bytes, edit at, origin)
    }
  }
}

fn check_items(items: ItemPlan, bytes: [u8], edit at: Int, origin: u64) fails ThawError {
  count = read_number(bytes, edit at)
  if items.is_plain() {
    at += count * items.size
    return
  }

  for _ in 0..count {
    index = if items.tag is none { 0 } else { read_number(bytes, edit at) }
    if items.cases.get(index) is some(case) { check_plan(case.plan, bytes, edit at, origin) }
  }
}

fn check_plan(plan: Plan, bytes: [u8], edit at: Int, origin: u64) fails ThawError {
  for run in plan.runs { at += run.size }
  for field in plan.pointers {
    _ = read_flags(bytes, edit at, field.flag_bits)
    if read_pointer(bytes, edit at, origin) > highest_address(field.flag_bits) {
      fail :bad_stack_address
    }
  }
}
