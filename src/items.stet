// The plan for a slot whose frame says how much of it is in use.
import ./layout { Case, Length, Slot, Tag }
import ./plan { Plan }

// What to save of an item whose tag has this value. Its offsets count from the start of the item.
pub data CasePlan { value: u64, plan: Plan }

pub data TagPlace { offset: Size, width: Size }

// It plans one item of each case, so it takes the same memory however many items there are.
pub data ItemPlan {
  // The slot's position in the caller's list, which is what errors give.
  listed_at: Size,
  offset: Size,
  size: Size,
  count: Size,
  length: Length?,
  tag: TagPlace?,
  // In order of value. With no tag, there's one that every item goes by.
  cases: List<CasePlan>,
}

pub fn ItemPlan.new(slot: Slot, listed_at: Size) -> ItemPlan {
  cases: List<CasePlan> = if slot.tag is some(tag) {
    tag.cases.sorted_by(case => case.value).map(case => tagged_plan(case, tag))
  } else {
    [CasePlan { value: 0, plan: plan_of(only_case(slot)) }]
  }

  ItemPlan {
    listed_at,
    offset: slot.offset,
    size: slot.size,
    count: slot.count,
    length: slot.length,
    tag: slot.tag.map(tag => TagPlace { offset: tag.offset, width: tag.width }),
    cases,
  }
}

fn only_case(slot: Slot) -> Case {
  Case { value: 0, size: slot.size, pointers: slot.pointers, cursors: slot.cursors }
}

fn plan_of(case: Case) -> Plan {
  var plan = Plan {}
  if case.size > 0 {
    plan.add_slot(Slot {
      offset: 0,
      size: case.size,
      pointers: case.pointers,
      cursors: case.cursors,
      is_live: true,
    })
  }

  plan
}

fn tagged_plan(case: Case, tag: Tag) -> CasePlan {
  var plan = plan_of(case)

  // Any part of the tag that's in the case's own bytes is saved with them.
  tag_end = tag.offset + tag.width
  if tag_end > case.size { plan.add_run(max(tag.offset, case.size), tag_end) }
  CasePlan { value: case.value, plan }
}

// Whether the items in use can be copied as one run.
pub fn ItemPlan.is_plain(self) -> Bool { @tag is none and @cases[0].plan.pointers.is_empty() }

// Where an item starts in its frame.
pub fn ItemPlan.start(self, item: Size) -> Size { @offset + item * @size }

// Returns the position of the case that has this value, or if none has, the number of cases.
pub fn ItemPlan.find_case(self, value: u64) -> Size {
  index = @cases.partition_point(case => case.value < value)
  if index < @cases.size and @cases[index].value == value { index } else { @cases.size }
}

// Reads a length or a tag.
pub fn load_unsigned(bytes: [u8], at: Int, width: Size) -> u64 {
  proved require width is 1 | 2 | 4 | 8

  match width {
    1 => bytes[at]
    2 => bytes.load_le16(at)
    4 => bytes.load_le32(at)
    else => bytes.load_le64(at)
  }
}
