// Why a freeze was refused.
import ./stack_address { bad_stack_address_text }

// An error's number is a frame's position in the caller's list.
pub type FreezeError =
  | bad_stack_address
  | unknown_layout(Size)
  | frame_misaligned(Size)
  | frame_outside_stack(Size)
  | frame_out_of_order(Size)
  | stray_pointer(StrayPointer)
  | length_too_large(LongLength)
  | unknown_tag(UnknownTag)

// A pointer that leads into the stack but not to a slot, and the address that it's stored at.
// Its `target` is without any flags.
pub data StrayPointer { stored_at: u64, target: u64 }

// An array's length that exceeds its count. `slot` is the array's position in its layout's list.
pub data LongLength { frame: Size, slot: Size, value: u64 }

// An item's tag that has no case. `slot` is a position in its layout's list.
pub data UnknownTag { frame: Size, slot: Size, item: Size, value: u64 }

FreezeError is Shown {
  fn text(self) -> Text {
    match self {
      :bad_stack_address => bad_stack_address_text
      :unknown_layout(frame) => "frame {frame} has a layout that wasn't added to this freezer"
      :frame_misaligned(frame) => "frame {frame} isn't aligned as its layout asks"
      :frame_outside_stack(frame) => "frame {frame} isn't wholly inside the stack"
      :frame_out_of_order(frame) => "frame {frame} starts below the end of the one before it"
      :stray_pointer(stray) =>
        "the pointer at 0x{stray.stored_at.hex(1)} leads to 0x{stray.target.hex(1)}, in no slot"
      :length_too_large(array) =>
        "slot {array.slot} of frame {array.frame} has a length of {array.value}, over its count"
      :unknown_tag(tag) =>
        "item {tag.item} in slot {tag.slot} of frame {tag.frame} has the unknown tag {tag.value}"
    }
  }
}
