// Three laws about more than one call. This file is only here for its proofs, and its parts check
// the words that the laws are stated in.
part laws/one_frame, laws/one_frame_lemmas

import ./src/layout { address_in, end_of, has_sound_lengths, is_in_order }
import ./src/task {
  item_decides, length_is_kept, live_is_needed, matches_are_accepted_alike,
  only_pointers_keep_dead_arrays, targets_are_needed, twins_come_back_alike, twins_match,
  untagged_items_are_whole, use_stays_inside,
}
import ./stackfreeze {
  BadLayout, Block, Frame, FreezeError, Freezer, Layout, Object, Pointer, Slot, Tag, Task,
  ThawError,
}

// Freezes a task and thaws it into `memory`, by the calls that a user makes.
pub fn move(
  edit freezer: Freezer,
  stack: [u8],
  address: u64,
  frames: [Frame],
  edit memory: [u8],
  new_address: u64,
) -> List<Frame> fails FreezeError | ThawError {
  spec task = (old freezer).task(stack, address, frames)

  claim succeeds
    == (task.can_be_frozen()
      and task.fits_in(memory.size, new_address)
      and task.can_point_at(new_address + memory.size))
  claim if succeeds {
    freezer.task(memory, new_address, result).is_move_of(task, old memory)
  }

  claim if fails { memory == old memory }
  claim identical(freezer.layouts(), (old freezer).layouts())

  freezer.thaw(freezer.freeze(stack, address, frames), edit memory, new_address)
}

// Moves each of two tasks into its own copy of `memory`, and returns whether they fared alike.
pub fn move_both(
  edit freezer: Freezer,
  first: [u8],
  second: [u8],
  address: u64,
  frames: [Frame],
  memory: [u8],
  to: u64,
) -> Bool {
  spec a = (old freezer).task(first, address, frames)
  spec b = (old freezer).task(second, address, frames)

  // Bytes that aren't in use have no effect on whether a task is moved, or on how it comes back.
  claim if a.is_twin_of(b) { result }

  var new_a = copy memory, new_b = copy memory
  frames_a = some(move(edit freezer, first, address, frames, edit new_a, to)) catch _ { none }
  frames_b = some(move(edit freezer, second, address, frames, edit new_b, to)) catch _ { none }
  proof if a.is_twin_of(b) {
    twins_match(a, b)
    matches_are_accepted_alike(a, b)
    if frames_a is some(moved_a) and frames_b is some(moved_b) {
      twins_come_back_alike(
        a,
        b,
        freezer.task(new_a, to, moved_a),
        freezer.task(new_b, to, moved_b),
        memory,
      )
    }
  }

  frames_a == frames_b and new_a == new_b
}

// Freezes each of two tasks, and returns the blocks of those that were accepted.
pub fn freeze_both(
  edit freezer: Freezer,
  first: [u8],
  second: [u8],
  address: u64,
  frames: [Frame],
) -> (Block?, Block?) {
  spec a = (old freezer).task(first, address, frames)
  spec b = (old freezer).task(second, address, frames)

  // What the flags hold makes no difference to whether a freeze is accepted, or to what's kept.
  claim if a.matches_but_for_flags(b) { (result.0 is none) == (result.1 is none) }
  claim if a.matches_but_for_flags(b) and result.0 is some(block_a) and result.1 is some(block_b) {
    every object: Object { block_a.keeps(object) == block_b.keeps(object) }
  }

  block_a = some(freezer.freeze(first, address, frames)) catch _ { none }
  block_b = some(freezer.freeze(second, address, frames)) catch _ { none }
  proof if a.matches_but_for_flags(b) { matches_are_accepted_alike(a, b) }
  (block_a, block_b)
}
