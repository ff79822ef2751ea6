fn need(start: Int, stop: Int, options: [Size]) -> Need {
  Need {
    slot: Slot { start: Moment.epoch() + 1h * start, stop: Moment.epoch() + 1h * stop },
    options,
  }
}

test "a channel is free again as its game stops" {
  expect arrange([need(0, 2, [40, 50]), need(1, 3, [40]), need(2, 4, [40, 50])])
    == :fits([50, 40, 50])
}

test "a sweep that gives up doesn't say that there's no way" {
  needs = List.filled_by(4, at => need(at, at + 4, [0, 1, 2]))
  expect arrange(needs) == :no_way
  expect arrange(needs, max_dead_ends: 2) == :unsettled
}
