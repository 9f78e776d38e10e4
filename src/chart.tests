import ./fixtures { ledger_of }

test "a bar is divided as the ticks were" {
  expect bar(ledger_of(50, 30, 20)) == "██████████░░░░░░····"
  expect bar(ledger_of(1, Int.max_value() - 1, 0)) == "░".repeat(20)
}

test "every bar has the same width" (work: u32, paging: u32, idle: u32) {
  expect bar(ledger_of(Int(work) + 1, paging, idle)).char_count() == 20
}
