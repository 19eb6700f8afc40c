test "a reading is due an interval after the one before, however far into the trip" {
  schedule = Schedule { start: Moment.from_seconds(-7), interval: 1500ms }
  expect schedule.time_of(0) == schedule.start
  expect schedule.time_of(5) == Moment.from_ms(500)
  expect schedule.time_of(4_000_000_000) == Moment.from_seconds(5_999_999_993)
}

test "times stop at the end of the clock, and never wrap around" {
  start = Moment.from_seconds(each(-576_460_752_303, 0, 576_460_752_303))
  expect Schedule { start, interval: 1h }.time_of(1 << 56).micros() == 1 << 59
}

test "the nearest due time is found from one end of the clock to the other" {
  first = Moment.epoch() - 1us * (1 << 59)
  last = Moment.epoch() + 1us * (1 << 59)
  expect Schedule { start: first, interval: 1us }.index_of(last) == 1 << 60
  expect Schedule { start: last, interval: 1us }.index_of(first) == -(1 << 60)

  longest = Schedule { start: first, interval: last - first }
  expect longest.index_of(Moment.epoch()) == 0 and longest.index_of(Moment.epoch() + 1us) == 1
}
