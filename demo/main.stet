// Leaves a million tasks waiting at once, and then gives each its reply, in a random order.
import random
import ./service { Receipt, Service, stack_size, ticket_of }

pub data Totals { frozen_bytes: Int, intact: Int }

pub fn serve(task_count: Size) -> Totals {
  var service = Service.new()
  waiting = List.filled_by(task_count, user => service.start(u64(user)))

  var rng = random.new(1), users = List.filled_by(task_count, user => u64(user)), intact = 0
  rng.shuffle(edit users)
  for user in users {
    reply = rng.next()
    address = 0x5500_0000_0000 + u64(rng.below(64) * stack_size)
    receipt = service.finish(waiting[Int(user)], reply, address)
    expected = Receipt { user, name: "user {user}", reply, ticket: ticket_of(user) }
    if receipt == expected { intact += 1 }
  }

  Totals { frozen_bytes: waiting.sum(task => task.size()), intact }
}

fn main() {
  task_count = 1_000_000
  totals = serve(task_count)
  Console.print(
    "{task_count.with_commas()} tasks waited in {totals.frozen_bytes.with_commas()} bytes"
  )
  Console.print("Their own stacks would have taken {(task_count * stack_size).with_commas()}")
  Console.print("{totals.intact.with_commas()} resumed with every value and pointer intact")
}
