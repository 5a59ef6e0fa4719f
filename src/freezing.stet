// Turns a stack into a block, and limits the working memory that a freezer keeps between freezes.
import ./block { Block, Frame }
import ./freeze_error { FreezeError }
import ./places { Place, Source, place_frames }
import ./plan { FramePlan, layouts_of }
import ./saving { Writer }
import ./task { Task }

// Memory that's reused by each freeze, so that the block is usually its only allocation. No list
// may shrink during a freeze, since `release_if_large` goes by their sizes.
pub type Workspace { places: List<Place>, writer: Writer }

pub fn Workspace.new() -> Workspace { Workspace { places: [], writer: Writer.new() } }

pub fn Workspace.freeze(
  edit self,
  plans: [FramePlan],
  stack: [u8],
  address: u64,
  frames: [Frame],
) -> Block fails FreezeError {
  spec task = Task { layouts: layouts_of(plans), stack, address, frames }

  claim succeeds == task.can_be_frozen()
  claim if succeeds {
    identical(result.contents.task, task) and identical(result.contents.plans, plans)
  }

  block = {
    totals = place_frames(edit @places, plans, stack, address, frames)
    @writer.make_block(Source.new(plans, stack, address, frames, @places, totals))
  } catch e {
    @release_if_large()
    fail e
  }

  @release_if_large()
  block
}

// A list may have room for twice its size, and a Place and two SlotIds take 80 bytes. So these
// leave a workspace with at most 3.6 MB, even if each of its lists was at its limit in some freeze.
const most_kept_bytes = 400_000
const most_kept_records = 12_000

inline fn Workspace.release_if_large(edit self) {
  if @writer.byte_count() > most_kept_bytes
      or max(@places.size, @writer.record_count()) > most_kept_records {
    self = Workspace.new()
  }
}
