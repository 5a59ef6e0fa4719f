// The spec's full load: a million tasks that all wait at once.
import ../demo/main as demo

fn main() -> u8 {
  totals = demo.serve(1_000_000)
  Console.print("{totals}")
  if totals.intact == 1_000_000 and totals.frozen_bytes <= 70_000_000 { 0 } else { 1 }
}
