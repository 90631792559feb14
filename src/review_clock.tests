fn on_day(days: Int) -> Moment { Moment.epoch() + day * days }

test "a clock stops, and resumes from the time already used" {
  var clock = ReviewClock()
  clock.run(on_day(1))
  expect clock.due(10, on_day(1)) == on_day(11)

  clock.stop(on_day(5))
  expect clock.used(on_day(100)) == day * 4 and clock.due(10, on_day(100)) is none

  clock.run(on_day(100))
  clock.run(on_day(101))
  expect clock.used(on_day(102)) == day * 6 and clock.due(10, on_day(102)) == on_day(106)
}

test "a review is overdue just after its due time, and only while its clock runs" {
  var clock = ReviewClock()
  clock.run(on_day(0))
  expect not clock.is_overdue(10, on_day(10))
  expect clock.is_overdue(10, on_day(10) + 1ms)

  clock.stop(on_day(12))
  expect not clock.is_overdue(10, on_day(13))

  clock.run(on_day(20))
  expect clock.is_overdue(10, on_day(20)) and clock.due(10, on_day(20)) == on_day(18)
}

test "setting the machine's clock back takes nothing from earlier rounds" {
  var clock = ReviewClock()
  clock.run(on_day(0))
  clock.stop(on_day(3))
  clock.run(on_day(10))
  clock.stop(on_day(2))
  expect clock.used(on_day(2)) == day * 3
}

test "setting the machine's clock back doesn't make an overdue review due in the future" {
  var clock = ReviewClock()
  clock.run(on_day(0))
  clock.stop(on_day(12))
  clock.run(on_day(20))
  expect clock.is_overdue(10, on_day(15)) and clock.due(10, on_day(15)) == on_day(13)
  expect not clock.is_overdue(12, on_day(15)) and clock.due(12, on_day(15)) == on_day(20)
}
