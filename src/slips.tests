test "a slip may be five minutes ahead, and no more" {
  expect Slip.checked(300_000, 500, "dana", Moment.epoch()).at == 300_000
  expect Slip.checked(300_001, 500, "dana", Moment.epoch()) fails :out_of_range
}
