import ./samples { all_jobs, boiler, loft, portfolio_of, school, school_with }

test "a step is undone whole, even if it changed a building twice" {
  idle = Plan(portfolio_of([school(), school()], [0, 0, 0, 0]))
  var plan = copy idle, step = Step()
  step.apply(edit plan, 0, school_with([(loft, 0)]))
  step.apply(edit plan, 1, school_with([(boiler, 2)]))
  step.apply(edit plan, 0, school_with([(loft, 1)]))
  expect all_jobs(plan) == [[(loft, 1)], [(boiler, 2)]]

  step.undo(edit plan)
  expect all_jobs(plan) == all_jobs(idle) and plan.score() == idle.score()
}
