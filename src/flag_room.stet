// The rule that a freeze and a thaw share: a task's stack has to be below all its flag bits. A
// pointer into any other stack would have part of its address taken for flags.
import ./block { Frame }
import ./coding { highest_address }
import ./layout { address_limit, max_flag_bits }
import ./plan { FramePlan }
import ./task { Object, Task }

// Whether every slot of these frames can hold `end`, the address just past their stack.
pub inline fn has_flag_room(plans: [FramePlan], frames: [Frame], end: u64) -> Bool {
  claim result == are_below_flags(plans, frames, end)

  // Nearly every stack is below the most flag bits that a slot can have, and needs no search.
  end <= highest_address(max_flag_bits)
    or frames.all(frame => end <= highest_address(plans[Int(frame.layout)].flag_bits))
}

pub spec fn are_below_flags(plans: [FramePlan], frames: [Frame], end: Int) -> Bool {
  every frame in frames {
    if plans.get(Int(frame.layout)) is some(plan) { end < address_limit(plan.flag_bits) }
  }
}

// A frame's plan has the flag bits of its slot with the most.
pub proof fn plans_give_flag_room(task: Task, plans: [FramePlan], frames: [Frame], end: Int) {
  require end < 1 << 64 and frames.size == task.frames.size
  require every i, frame in frames {
    plans.get(Int(frame.layout)) is some(plan) and identical(plan.layout, task.layout(i))
  }

  claim are_below_flags(plans, frames, end) == task.can_point_at(end)

  prove every frame in 0..frames.size {
    every i, slot in task.layout(frame).slots {
      if task.can_point_at(end) { end < address_limit(slot.flag_bits) }
    }
  } by {
    prove identical(task.slot(Object { frame, slot: i }), slot)
  }
}
