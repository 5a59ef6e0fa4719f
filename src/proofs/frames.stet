// Why a thaw finds the frames that were frozen.
part of thawing

// These are the task's first frames, as they'd be with their origin at this address.
spec fn are_moved(frames: [Frame], task: Task, origin: Int) -> Bool {
  frames.size <= task.frames.size and every i, frame in frames {
    frame.layout == task.frames[i].layout
      and frame.address - origin == task.frame_start(i) - task.origin()
  }
}

spec fn place_at(task: Task, frame: Int) -> Int {
  header_bytes(task).size + range_list(0, frame).flat_map(each => place_bytes(task, each)).size
}

proof fn place_appears(block: Block, frame: Int) {
  spec task = block.task()
  spec at = place_at(task, frame)
  spec id = number_bytes(layout_id(task, frame))
  spec gap = task.frame_start(frame) - end_before(task, frame)

  require 0 <= frame < task.frames.size

  claim appears_at(block.bytes, id, at) and appears_at(block.bytes, number_bytes(gap), at + id.size)
  claim place_at(task, frame + 1) == at + id.size + number_bytes(gap).size
  claim 0 <= gap <= 1 << 57 and 0 <= layout_id(task, frame)

  room_is_sound(block.contents)
  hash_appears(block)
  frames = range_list(0, task.frames.size)
  piece_appears(
    block.bytes,
    frames,
    each => place_bytes(task, each),
    header_bytes(task).size,
    frame,
  )
  prove identical(frames[..frame], range_list(0, frame))
  prove identical(frames[..frame + 1], range_list(0, frame + 1))
}

proof fn hash_appears(block: Block) {
  spec task = block.task()
  spec at = place_at(task, task.frames.size)
  spec places = range_list(0, task.frames.size).flat_map(each => place_bytes(task, each))
  spec hash = hash_of(task, block.contents.plans, task.frames.size)

  claim appears_at(block.bytes, places, header_bytes(task).size)
  claim at + 4 == block.contents.live_at() <= block.bytes.size and block.bytes.load_le32(at) == hash

  sections_appear(block.contents, block.bytes)
}

proof fn moved_is_well_placed(contents: Contents, moved: Task) {
  spec task = contents.task

  require contents.is_complete() and moved.has_frames_of(task)
  require task.fits_in(moved.stack.size, moved.address)

  claim moved.is_well_placed()

  alignment_is_strictest(contents, task.frames.size)
  prove every frame in 0..task.frames.size {
    moved.frame_start(frame) % task.layout(frame).alignment == 0
  } by {
    stays_aligned(
      task.frame_start(frame),
      task.frame_start(0),
      moved.address,
      task.layout(frame).alignment,
      task.alignment(),
    )
  }
}

// Moving by a multiple of a power of two keeps any smaller alignment.
proof fn stays_aligned(start: Int, first: Int, to: Int, alignment: Int, strictest: Int) {
  require 0 < alignment <= strictest <= 1 << 56
    and alignment.is_power_of_two()
    and strictest.is_power_of_two()
  require 0 <= start and 0 <= first and 0 <= to
  require start % alignment == 0 and to % strictest == 0
  claim (start - (first - first % strictest) + to) % alignment == 0
}
