// Where a stack may be, for a freeze and a thaw alike. The rule has two halves, as the first is
// judged before the task's frames are known, and the second after.
import ./block { Frame }
import ./coding { highest_address }
import ./layout { address_limit, max_flag_bits }
import ./plan { FramePlan }
import ./task { Object, Task }

// What both calls say of a stack that breaks either half.
pub const bad_stack_address_text =
  "the stack is at address 0, or reaches the end of the address space or a slot's flag bits"

// No byte of a stack may have the address 0, and nor may the one after its last, since a pointer to
// it would be taken for null.
pub fn is_addressable(address: u64, size: Int) -> Bool {
  address != 0 and u64(size) <= u64.max_value() - address
}

// Whether every slot of these frames can hold `end`, the address just past their stack. A pointer
// into any other stack would have part of its address taken for flags.
pub inline fn is_below_flags(plans: [FramePlan], frames: [Frame], end: u64) -> Bool {
  claim result == is_below_plan_limits(plans, frames, end)

  // Nearly every stack is below the most flag bits that a slot can have, and needs no search.
  end <= highest_address(max_flag_bits)
    or frames.all(frame => end <= highest_address(plans[Int(frame.layout)].flag_bits))
}

pub spec fn is_below_plan_limits(plans: [FramePlan], frames: [Frame], end: Int) -> Bool {
  every frame in frames {
    if plans.get(Int(frame.layout)) is some(plan) { end < address_limit(plan.flag_bits) }
  }
}

// A frame's plan has the flag bits of its slot with the most.
pub proof fn plans_give_flag_limit(task: Task, plans: [FramePlan], frames: [Frame], end: Int) {
  require end < 1 << 64 and frames.size == task.frames.size
  require every i, frame in frames {
    plans.get(Int(frame.layout)) is some(plan) and identical(plan.layout, task.layout(i))
  }

  claim is_below_plan_limits(plans, frames, end) == task.can_point_at(end)

  prove every frame in 0..frames.size {
    every i, slot in task.layout(frame).slots {
      if task.can_point_at(end) { end < address_limit(slot.flag_bits) }
    }
  } by {
    prove identical(task.slot(Object { frame, slot: i }), slot)
  }
}

// The code tests and rounds addresses with masks, where claims use remainders.
pub proof fn masks_align(address: u64, alignment: Size) {
  require alignment.is_power_of_two()
  claim address & u64(alignment - 1) == address % alignment
  claim address & ~u64(alignment - 1) == address - address % alignment

  prove u64(alignment).is_power_of_two()
}
