// How numbers and pointers are written in a block. Blocks never come from outside, so the readers
// treat damage as a bug.
//
// A pointer is one byte and then its value, lowest byte first, without the high bytes that are 0.
// The first byte has the value's length in its low four bits. Its next bit says that the value is
// relative, which means that it's a distance from the start of the frames and not an address.
//
// If its slot has flag bits, two bytes come before that. They're the pointer's top 16 bits, with
// those of its address cleared.
import leb128
import ./layout { FlagBits, address_in, address_limit, flags_in }

const length_mask: u8 = 0x0f
const relative_flag: u8 = 0x10

const value_masks: [u64; 9] = [
  0, 0xff, 0xffff, 0xff_ffff, 0xffff_ffff, 0xff_ffff_ffff, 0xffff_ffff_ffff, 0xff_ffff_ffff_ffff,
  0xffff_ffff_ffff_ffff,
]

pub spec fn number_bytes(number: Int) -> List<u8> {
  opaque

  claim result.size >= 1

  leb128.encoding(max(number, 0))
}

pub fn put_number(edit out: List<u8>, number: Int) {
  proved require number >= 0
  claim out == old out + number_bytes(number)

  leb128.put(edit out, u64(number))
}

pub fn read_number(bytes: [u8], edit at: Int) -> Int {
  claim at > old at
  claim every number: Int {
    if number >= 0 and appears_at(bytes, number_bytes(number), old at) {
      result == number and at == old at + number_bytes(number).size
    }
  }

  Int(leb128.read(bytes, edit at) else panic("a block holds whole numbers"))
}

pub spec fn pointer_bytes(value: u64, is_relative: Bool) -> List<u8> {
  opaque
  length = (value.bit_width() + 7) / 8
  [u8(length + if is_relative { 16 } else { 0 })] + value.le_bytes()[..length]
}

pub fn put_pointer(edit out: List<u8>, value: u64, is_relative: Bool) {
  claim out == old out + pointer_bytes(value, is_relative)

  length = (value.bit_width() + 7) / 8
  out.push(u8(length) | if is_relative { relative_flag } else { 0 })
  out.extend(value.le_bytes()[..length])
}

// Returns the address that a saved pointer has when the frames start at `origin`.
pub fn read_pointer(bytes: [u8], edit at: Int, origin: u64) -> u64 {
  require 0 <= at < bytes.size
  require Int(bytes[at] & length_mask) <= min(8, bytes.size - at - 1)

  claim every value: u64 {
    every is_relative: Bool {
      if appears_at(bytes, pointer_bytes(value, is_relative), old at) {
        result == value + (if is_relative { origin } else { 0 })
          and at == old at + pointer_bytes(value, is_relative).size
      }
    }
  } by {
    pointer_appears(bytes, old at, value, is_relative)
  }

  head = bytes[at]
  length = Int(head & length_mask)
  value = bytes[at + 1..].load_le64_padded() & value_masks[length]
  at += 1 + length
  base = if head & relative_flag != 0 { origin } else { 0 }
  value.checked_add(base) else panic("a relative pointer leads into the frames")
}

proof fn pointer_appears(bytes: [u8], at: Int, value: u64, is_relative: Bool) {
  spec length = (value.bit_width() + 7) / 8

  require bytes.size <= 1 << 48

  claim if appears_at(bytes, pointer_bytes(value, is_relative), at) {
    pointer_bytes(value, is_relative).size == 1 + length
      and Int(bytes[at] & length_mask) == length
      and (bytes[at] & relative_flag != 0) == is_relative
      and bytes[at + 1..].load_le64_padded() & value_masks[length] == value
  }

  if appears_at(bytes, pointer_bytes(value, is_relative), at) {
    mask_recovers(value, bytes[at + 1..].load_le64_padded(), length)
  }
}

// Whatever follows a value's own bytes in the word that's loaded, the mask takes it away.
proof fn mask_recovers(value: u64, loaded: u64, length: Int) {
  require length == (value.bit_width() + 7) / 8
  require every k in 0..8 {
    k >= length or u8.wrap(loaded >> (8 * k)) == u8.wrap(value >> (8 * k))
  }

  claim loaded & value_masks[length] == value
}

// The highest address that a pointer with this many flag bits can hold, which is also its mask.
pub fn highest_address(flag_bits: FlagBits) -> u64 {
  claim result == address_limit(flag_bits) - 1

  u64.max_value() >> flag_bits
}

pub spec fn flags_bytes(word: u64, flag_bits: Int) -> List<u8> {
  opaque
  if flag_bits == 0 { [] } else { u16.wrap(flags_in(word, flag_bits) >> 48).le_bytes() }
}

proof fn mask_splits(word: u64, flag_bits: FlagBits) {
  claim word & (u64.max_value() >> flag_bits) == address_in(word, flag_bits)
  claim u16.wrap(flags_in(word, flag_bits) >> 48) << 48 == flags_in(word, flag_bits)
}

// Saves a pointer's flags, if it has any bits for them, and returns its address.
pub inline fn put_flags(edit out: List<u8>, word: u64, flag_bits: FlagBits) -> u64 {
  claim result == address_in(word, flag_bits) and out == old out + flags_bytes(word, flag_bits)

  proof mask_splits(word, flag_bits)
  if flag_bits == 0 { return word }
  address = word & highest_address(flag_bits)
  out.put_le16(u16((word - address) >> 48))
  address
}

// Returns a saved pointer's flags, in their places at the top of the word.
inline fn read_flags(bytes: [u8], edit at: Int, flag_bits: FlagBits) -> u64 {
  claim at >= old at
  claim every word: u64 {
    if appears_at(bytes, flags_bytes(word, flag_bits), old at) {
      result == flags_in(word, flag_bits) and at == old at + flags_bytes(word, flag_bits).size
    }
  }

  if flag_bits == 0 { return 0 }
  top = bytes.load_le16(at)
  at += 2
  u64(top) << 48
}

// Returns a saved pointer's flags and its address together.
pub inline fn read_word(bytes: [u8], edit at: Int, origin: u64, flag_bits: FlagBits) -> u64 {
  // Skipping the sum here makes a thaw without flags about 3% faster.
  if flag_bits == 0 { return read_pointer(bytes, edit at, origin) }
  flags = read_flags(bytes, edit at, flag_bits)
  flags + read_pointer(bytes, edit at, origin)
}

// A reader finds a joined list one piece at a time.
pub proof fn both_appear(bytes: [u8], first: [u8], second: [u8], at: Int) {
  claim if appears_at(bytes, first + second, at) {
    appears_at(bytes, first, at) and appears_at(bytes, second, at + first.size)
  }
}

pub proof fn piece_appears<T: Exact>(
  bytes: [u8],
  items: [T],
  piece: fn(T) -> List<u8>,
  at: Int,
  i: Int,
) {
  require 0 <= i < items.size
  claim items[..i + 1].flat_map(piece).size
    == items[..i].flat_map(piece).size + piece(items[i]).size
  claim items[..i + 1].flat_map(piece).size <= items.flat_map(piece).size
  claim if appears_at(bytes, items.flat_map(piece), at) {
    appears_at(bytes, piece(items[i]), at + items[..i].flat_map(piece).size)
  }
}
