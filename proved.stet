// Laws about more than one call. This file is only here for its proofs.
import ./src/coding { mask_recovers, put_pointer, read_pointer }

// Saves a pointer anywhere in a block, and reads it back for frames that now start at `origin`.
pub fn pointer_round_trip(
  before: [u8],
  after: [u8],
  value: u64,
  is_relative: Bool,
  origin: u64,
) -> u64 {
  require not is_relative or value <= u64.max_value() - origin

  // A relative reference is as far from the new origin as it was from the old, and nothing else
  // moves.
  claim result == if is_relative { origin + value } else { value }

  var bytes = copy before, at = before.size
  put_pointer(edit bytes, value, is_relative)
  end = bytes.size
  bytes.extend(after)
  spec length = end - at - 1
  spec loaded = bytes[at + 1..].load_le64_padded()
  proof mask_recovers(value, loaded, length)

  pointer = read_pointer(bytes, edit at, origin)
  prove at == end
  pointer
}
