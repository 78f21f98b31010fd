fn is_close_at(due: Str, now: Str) -> Bool {
  date = Date.parse(due) else panic("that's a date")
  is_close(date, today(time.parse(now) else panic("that's a time")))
}

test "a task becomes close at midnight in Lahore, three days before it's due" {
  expect not is_close_at("2027-03-08", "2027-03-04T23:59:59+05:00")
  expect is_close_at("2027-03-08", "2027-03-05T00:00:00+05:00")
}

test "an overdue task is close, and one in the far future isn't" {
  expect is_close_at(each("2027-02-28", "0001-01-01"), "2027-03-01T09:00:00Z")
  expect not is_close_at("9999-12-31", "2027-03-01T09:00:00Z")
}
