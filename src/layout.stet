// How a caller describes a frame at one waiting point, and what makes such a description unusable.
part layout_terms

pub const pointer_size = 8
pub const max_flag_bits = 16

// A slot's `flag_bits`, once its layout has been checked.
pub type FlagBits = u8 where it <= max_flag_bits

// A frame at one waiting point. Its slots may be in any order, and bytes in no slot are padding.
pub data Layout { size: Size, slots: List<Slot>, alignment: Size = 8 }

// One object in a frame: a number, a pointer, a record or an array. A freeze keeps it or drops it.
// All of a kept slot is saved, unless its `length` or its `tag` says that less is in use.
pub data Slot {
  offset: Size,
  // The size of one item, which for anything but an array is the size of the slot.
  size: Size,
  // Whether the task may use the slot by name after it resumes. If not, the slot is kept only when
  // it holds a kept array's length, or a pointer in a kept slot leads to it. A pointer to an array,
  // or to its length's slot, keeps that slot and every array whose length is in it.
  is_live: Bool,
  // The number of items, if it's an array.
  count: Size = 1,
  // Where each item holds a pointer to a byte of some object.
  pointers: List<Size> = [],
  // Where each item holds a pointer that may also be just past its object, as the end of a range
  // is.
  cursors: List<Size> = [],
  // Where the frame says how many items, from the first, are in use. Without one, they all are.
  length: Length? = none,
  // Where each item says which case it is. The slot then has no `pointers` or `cursors` of its own.
  tag: Tag? = none,
  // How many top bits of its pointers and cursors are flags, in every item and every case. A
  // pointer's address is its value with those bits cleared.
  flag_bits: Size = 0,
}

// An unsigned number of 1, 2, 4 or 8 bytes, lowest byte first, at this offset in the frame. It lies
// in one other slot, outside its pointers, and that slot is kept whenever the array is.
pub data Length { offset: Size, width: Size }

// A number like a length, but at this offset in each item. The tag and its case's bytes are in use.
pub data Tag { offset: Size, width: Size, cases: List<Case> }

// What an item holds when its tag has this value. Its offsets count from the start of the item.
pub data Case {
  value: u64,
  // How many bytes it uses, from the start of the item.
  size: Size,
  pointers: List<Size> = [],
  cursors: List<Size> = [],
}

// An error's number is a slot's position in the layout's list.
pub type BadLayout =
  | alignment_not_power_of_two
  | empty_slot(Size)
  | slot_outside_frame(Size)
  | slots_overlap(Size, Size)
  | pointer_outside_item(Size)
  | pointers_overlap(Size)
  | bad_width(Size)
  | length_misplaced(Size)
  | tag_outside_item(Size)
  | pointers_beside_cases(Size)
  | no_cases(Size)
  | duplicate_case(Size)
  | case_value_too_large(Size)
  | case_larger_than_item(Size)
  | pointer_outside_case(Size)
  | pointer_overlaps_tag(Size)
  | too_many_flag_bits(Size)

BadLayout is Shown {
  fn text(self) -> Text {
    match self {
      :alignment_not_power_of_two => "the frame's alignment isn't a power of two"
      :empty_slot(slot) => "slot {slot} has no bytes"
      :slot_outside_frame(slot) => "slot {slot} runs past the end of the frame"
      :slots_overlap(first, second) => "slots {first} and {second} overlap"
      :pointer_outside_item(slot) => "a pointer in slot {slot} runs past the end of its item"
      :pointers_overlap(slot) => "two pointers in slot {slot} overlap"
      :bad_width(slot) => "slot {slot} has a length or a tag that isn't 1, 2, 4 or 8 bytes wide"
      :length_misplaced(slot) =>
        "slot {slot}'s length isn't in the plain bytes of one slot that has no length or tag"
      :tag_outside_item(slot) => "slot {slot}'s tag runs past the end of its item"
      :pointers_beside_cases(slot) => "slot {slot} has a tag, and pointers that are in no case"
      :no_cases(slot) => "slot {slot}'s tag has no cases"
      :duplicate_case(slot) => "two cases of slot {slot} have the same value"
      :case_value_too_large(slot) => "a case of slot {slot} has a value that its tag can't hold"
      :case_larger_than_item(slot) => "a case of slot {slot} uses more bytes than its item has"
      :pointer_outside_case(slot) => "a pointer in slot {slot} runs past the bytes of its case"
      :pointer_overlaps_tag(slot) => "a pointer in slot {slot} overlaps its tag"
      :too_many_flag_bits(slot) => "slot {slot} has more than {max_flag_bits} flag bits"
    }
  }
}

pub fn Slot.end(self) -> Size { @offset + @size * @count }

// Whether all of the slot is in use, whatever the frame holds.
pub fn Slot.is_fixed(self) -> Bool { @length is none and @tag is none }

pub fn Slot.is_always_in_use(self) -> Bool { @is_live and @is_fixed() }
