import ./samples { all_bookings, boiler, booking_in, loft, portfolio_of, school, school_with }

test "a step is undone whole, even if it changed a building twice" {
  idle = Plan(portfolio_of([school(), school()], [0, 0, 0, 0]))
  var plan = copy idle, step = Step()
  step.apply(edit plan, 0, school_with([(loft, 0)]))
  step.apply(edit plan, 1, school_with([(boiler, 2)]))
  step.apply(edit plan, 0, school_with([(loft, 1)]))
  expect all_bookings(plan) == [[booking_in(1, loft)], [booking_in(2, boiler)]]

  step.undo(edit plan)
  expect all_bookings(plan) == all_bookings(idle) and plan.score() == idle.score()
}
