test "every task resumes intact, and waits without its scratch buffer" {
  totals = serve(500)
  expect totals.intact == 500
  expect totals.frozen_bytes <= 500 * 70
}
