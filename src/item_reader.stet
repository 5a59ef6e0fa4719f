// Reads the length and the tags that say how much of a slot is in use.
import ./format { case_index, case_is_planned }
import ./freeze_error { FreezeError, LongLength, UnknownTag }
import ./items { ItemPlan, load_unsigned }
import ./layout { fits }
import ./places { SlotId, Source }
import ./task { Object, Scope, Task, item_decides }

// A slot that has a length or a tag, in the stack that's being frozen.
pub type ItemReader {
  pub readonly source: read Source,
  pub readonly id: SlotId,
  pub readonly plan: read ItemPlan,
}
  claim @id.is_in(@source.task, @source.places) and is_readable(@source.task, @id.object())
  claim @plan.is_for(@source.task.slot(@id.object()))

// The slot and its length are inside their frame.
pub spec fn is_readable(task: Task, object: Object) -> Bool {
  (slot, size) = (task.slot(object), task.layout(object.frame).size)
  fits(slot, size)
    and if slot.length is some(length) {
      length.width is 1 | 2 | 4 | 8 and length.offset + length.width <= size
    }
}

pub inline fn ItemReader.new(source: Source, id: SlotId, plan: ItemPlan) -> ItemReader {
  spec task = source.task
  spec object = id.object()

  proved require id.is_in(task, source.places) and plan.is_for(task.slot(object))
  claim identical(result.source, source) and result.id == id and identical(result.plan, plan)

  prove task.has_sound_frame(id.frame)
  ItemReader { source, id, plan }
}

// Returns how many items are in use. Too large a length is refused, unless the slot is in doubt.
pub fn ItemReader.count(self, scope: Scope) -> Size fails FreezeError {
  spec task = @source.task
  spec object = @id.object()

  claim fails == (scope is :beyond_doubt and task.length(object) > @plan.count)
  claim if fails { task.is_faulty(object) } else { result == task.item_count(object) }

  length = @plan.length else return @plan.count
  value = load_unsigned(@source.stack, @frame_start() + length.offset, length.width)
  prove value == task.number(@id.frame, length.offset, length.width)
  if value <= u64(@plan.count) { return Int(value) }
  if scope is :beyond_doubt {
    fail :length_too_large(LongLength { frame: @id.frame, slot: @plan.listed_at, value })
  }

  0
}

// Returns the position of an item's case. An unknown tag is refused, unless the slot is in doubt,
// and then that's the number of cases.
pub fn ItemReader.case_of(self, item: Size, scope: Scope) -> Size fails FreezeError {
  spec task = @source.task
  spec object = @id.object()

  proved require item < task.item_count(object)
  claim fails == (scope is :beyond_doubt and not task.slot(object).has_case(task.tag(object, item)))
  claim if fails { task.is_faulty(object) } else { result == case_index(task, object, @plan, item) }

  proof case_is_planned(task, object, @plan, item)
  proof item_decides(task, object, item)
  tag = @plan.tag else return 0
  at = @plan.start(item) + tag.offset
  value = load_unsigned(@source.stack, @frame_start() + at, tag.width)
  prove value == task.number(@id.frame, at, tag.width)
  index = @plan.find_case(value)
  if index == @plan.cases.size and scope is :beyond_doubt {
    fail :unknown_tag(UnknownTag { frame: @id.frame, slot: @plan.listed_at, item, value })
  }

  index
}

// Where the slot's frame starts in the stack.
pub inline fn ItemReader.frame_start(self) -> Size { @source.places[@id.frame].start }
