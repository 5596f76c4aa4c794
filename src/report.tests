import ./portfolio { Portfolio, Year }
import ./search { best_plan }

// Generated numbers lean toward the ends of their ranges, where arithmetic would overflow.
test "a report can be made from any numbers" (building: Building, first: Year, second: Year) {
  set_time_limit(120s)
  var small = building
  small.insulation.truncate(3)
  small.heating.truncate(2)
  plan = best_plan(Portfolio { years: [first, second], buildings: [Frozen.of(small)] })
  misses =
    [0, 1].count(at => plan.years[at].target_kwh is some(target) and plan.use_kwh[at] > target)
  expect report(plan).ends_with(warnings_section(plan))
  expect warnings_section(plan).lines().count(line => line.ends_with(" kWh.")) == misses
}

test cents {
  0                          => "0.00"
  100_005                    => "1,000.05"
  i128(Int.max_value()) * 10 => "922,337,203,685,477,580.70"
}
