// The plan for a slot whose frame says how much of it is in use.
import ./layout { Length, Slot }
import ./plan { Plan }

// It's the plan of one item, so it takes the same memory however many there are.
pub data ItemPlan {
  // The slot's position in the caller's list, which is what errors give.
  listed_at: Size,
  offset: Size,
  size: Size,
  count: Size,
  length: Length?,
  // Its offsets count from the start of the item.
  item: Plan,
}

pub fn ItemPlan.new(slot: Slot, listed_at: Size) -> ItemPlan {
  var item = Plan {}
  item.add_slot(Slot { ..slot, offset: 0, count: 1 })
  ItemPlan {
    listed_at,
    offset: slot.offset,
    size: slot.size,
    count: slot.count,
    length: slot.length,
    item,
  }
}

// Whether the items in use can be copied as one run.
pub fn ItemPlan.is_plain(self) -> Bool { @item.pointers.is_empty() }

// Where an item starts in its frame.
pub fn ItemPlan.start(self, item: Size) -> Size { @offset + item * @size }

// Reads a length.
pub fn load_unsigned(bytes: [u8], at: Int, width: Size) -> u64 {
  proved require width is 1 | 2 | 4 | 8

  match width {
    1 => bytes[at]
    2 => bytes.load_le16(at)
    4 => bytes.load_le32(at)
    else => bytes.load_le64(at)
  }
}
