// A notification service whose tasks all start on one stack, wait as frozen blocks, and finish on
// another. Stacks grow down, and a task that's waiting for its reply has two frames:
//
//   notify(user)                        wait_for_reply(&request.reply, &greeting[6])
//     0  request { user, reply }          0  reply_to: pointer
//    16  greeting: [u8; 24]               8  name: pointer
//    40  scratch: [u8; 2048]             16  ticket: an integer, which looks like a stack address
//
// `notify` won't use its variables by name again, so they're kept only for the pointers' sake.
import stackfreeze { Block, Frame, Freezer, Layout, LayoutId, Slot }

const notify_layout = Layout {
  size: 2096,
  alignment: 16,
  slots: [
    Slot { offset: 0, size: 16, is_live: false },
    Slot { offset: 16, size: 1, count: 24, is_live: false },
    Slot { offset: 40, size: 1, count: 2048, is_live: false },
  ],
}

const wait_layout = Layout {
  size: 32,
  alignment: 16,
  slots: [
    Slot { offset: 0, size: 8, pointers: [0], is_live: true },
    Slot { offset: 8, size: 8, pointers: [0], is_live: true },
    Slot { offset: 16, size: 8, is_live: true },
  ],
}

pub const stack_size = 16 * 1024
const first_stack: u64 = 0x7ffc_0000_0000

pub type Service { freezer: Freezer, notify: LayoutId, wait: LayoutId, stack: List<u8> }

// What a task finds in its frames after it resumes.
pub data Receipt { user: u64, name: Text, reply: u64, ticket: u64 }

pub fn Service.new() -> Service {
  var freezer = Freezer.new()
  notify = freezer.add_layout(notify_layout)
  wait = freezer.add_layout(wait_layout)
  Service { freezer, notify, wait, stack: List.filled(stack_size, u8(0)) }
}

pub fn ticket_of(user: u64) -> u64 { first_stack + user % stack_size }

// Runs a task until it has to wait.
pub fn Service.start(edit self, user: u64) -> Block {
  outer = stack_size - notify_layout.size
  @stack.store_le64(outer, user)
  @stack[outer + 16..outer + 40].copy_from("Hello user {user}".pad_end(24).bytes)

  inner = outer - wait_layout.size
  @stack.store_le64(inner, first_stack + u64(outer + 8))
  @stack.store_le64(inner + 8, first_stack + u64(outer + 22))
  @stack.store_le64(inner + 16, ticket_of(user))

  @freezer.freeze(@stack, first_stack, [
    Frame { layout: @wait, address: first_stack + u64(inner) },
    Frame { layout: @notify, address: first_stack + u64(outer) },
  ])
}

// Resumes a task with its reply, on a stack that it sees at `address`.
pub fn Service.finish(edit self, task: Block, reply: u64, address: u64) -> Receipt {
  // The frames go at the top, which leaves the task room to make more calls.
  room = task.room()
  top = (stack_size - room.size) / room.alignment * room.alignment
  frames = @freezer.thaw(task, edit @stack[top..], address + u64(top))
  inner = Int(frames[0].address - address)
  outer = Int(frames[1].address - address)

  reply_to = Int(@stack.load_le64(inner) - address)
  @stack.store_le64(reply_to, reply)
  name = Int(@stack.load_le64(inner + 8) - address)
  Receipt {
    user: @stack.load_le64(outer),
    name: @stack[name..name + 18].trim_end().utf8_lossy(),
    reply: @stack.load_le64(outer + 8),
    ticket: @stack.load_le64(inner + 16),
  }
}
