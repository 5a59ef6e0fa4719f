// Freezes a waiting task's stack frames into a compact block, and restores them at another address.
//
// A stack is a slice of bytes, together with the address that the task sees its first byte at.
// Pointers have 64 bits, lowest byte first.

pub module

import ./src/block as blocks
import ./src/freeze_error
import ./src/freezing
import ./src/layout as layouts
import ./src/plan { FramePlan, layouts_of }
import ./src/task
import ./src/thawing

pub type Layout = layouts.Layout
pub type Slot = layouts.Slot
pub type Length = layouts.Length
pub type Tag = layouts.Tag
pub type Case = layouts.Case
pub type LayoutId = blocks.LayoutId
pub type Frame = blocks.Frame
pub type Block = blocks.Block
pub type Room = blocks.Room

pub type BadLayout = layouts.BadLayout
pub type FreezeError = freeze_error.FreezeError
pub type StrayPointer = freeze_error.StrayPointer
pub type LongLength = freeze_error.LongLength
pub type UnknownTag = freeze_error.UnknownTag
pub type ThawError = thawing.ThawError

// These are only for claims. src/task.stet defines them, and the words that the claims below use.
pub type Task = task.Task
pub type Object = task.Object
pub type Pointer = task.Pointer
pub type Scope = task.Scope

// Knows the layout of each waiting point in a program. One freezer serves any number of tasks.
pub type Freezer { plans: List<FramePlan>, workspace: freezing.Workspace }

pub fn Freezer.new() -> Freezer {
  claim result.layouts().is_empty()

  Freezer { plans: [], workspace: freezing.Workspace.new() }
}

// The layouts that have been added, by id, each with its slots in order of offset.
pub spec fn Freezer.layouts(self) -> List<Layout> { layouts_of(@plans) }

// The task that a stack holds, as this freezer's layouts describe it.
pub spec fn Freezer.task(self, stack: [u8], address: u64, frames: [Frame]) -> Task {
  Task { layouts: @layouts(), stack, address, frames }
}

// Whether this freezer has the layouts that the block's frames were frozen by, under the same ids.
pub spec fn Freezer.knows(self, block: Block) -> Bool { thawing.are_plans_for(@plans, block) }

pub fn Freezer.add_layout(edit self, layout: Layout) -> LayoutId fails BadLayout {
  claim succeeds == layouts.is_sound(layout)
  claim if fails { identical(self, old self) }

  // The new id stands for the layout as it was declared, and the others keep their meanings.
  claim if succeeds {
    Int(result) == (old self).layouts().size
      and @layouts().last() is some(added)
      and identical(@layouts(), (old self).layouts() + [added])
      and added.size == layout.size
      and added.alignment == layout.alignment
      and is_permutation(added.slots, layout.slots)
  }

  // Blocks that are waiting can still be thawed.
  claim every block: Block {
    if (old self).knows(block) { @knows(block) }
  }

  @plans.push(FramePlan.new(layout))
  LayoutId(@plans.size - 1)
}

// Saves what the task can still use of its frames, which are listed from the lowest address up.
// Pass the whole stack, since a pointer that leads outside it is taken to be to other memory.
// The address just past it must be below the flag bits of every slot in those frames.
pub fn Freezer.freeze(edit self, stack: [u8], address: u64, frames: [Frame]) -> Block
    fails FreezeError {
  claim never panics
  claim terminates
  claim succeeds == (old self).task(stack, address, frames).can_be_frozen()
  claim identical(@layouts(), (old self).layouts())
  claim every block: Block { @knows(block) == (old self).knows(block) }

  // By its type's claim, a block holds just the objects that its task needs.
  claim if succeeds {
    identical(result.task(), @task(stack, address, frames)) and @knows(result)
  }

  @workspace.freeze(@plans, stack, address, frames)
}

// Restores the frames at the start of `stack`, and returns where they now are. `block.room()` says
// how large and how aligned the stack has to be. Bytes that weren't saved aren't written.
// As for a freeze, all of `stack` and the address just past it must be below the frames' flag bits.
pub fn Freezer.thaw(self, block: Block, edit stack: [u8], address: u64) -> List<Frame>
    fails ThawError {
  claim terminates
  claim if fails { stack == old stack }
  claim if succeeds { block.task().fits_in(stack.size, address) }
  claim if succeeds {
    stack.size >= block.room().size and address % u64(block.room().alignment) == 0
  }

  // A wrong layout isn't hidden by the right ones around it, however many frames there are.
  claim if thawing.has_one_wrong_layout(@plans, block) { fails }

  // Memory with enough room is accepted, and the task is then restored as SPEC.md promises.
  claim if @knows(block) {
    succeeds
      == (block.task().fits_in(stack.size, address)
        and block.task().can_point_at(address + stack.size))
  }

  claim if @knows(block) and succeeds {
    Task { ..block.task(), stack, address, frames: result }.is_move_of(block.task(), old stack)
  }

  thawing.thaw(@plans, block, edit stack, address)
}
