import ./decisions { Decisions }
import ./draw
import ./portfolio { Portfolio, Year }
import ./samples { boiler, booking_in, decided_school, loft, portfolio_of, walls }
import ./search { Effort, best_plan, search }

// Generated numbers lean toward the ends of their ranges, where arithmetic would overflow.
test "a report can be made from any numbers" (building: Building, first: Year, second: Year) {
  set_time_limit(120s)
  var small = Building { ..building, decisions: Decisions {} }
  small.insulation.truncate(3)
  small.heating.truncate(2)
  plan = best_plan(Portfolio { years: [first, second], buildings: [Frozen.of(small)] })
  misses =
    [0, 1].count(at => plan.years[at].target_kwh is some(target) and plan.use_kwh[at] > target)
  expect report(plan).ends_with(warnings_section(plan))
  expect warnings_section(plan).lines().count(line => line.ends_with(" kWh.")) == misses
}

// The cells below a section's title and headings.
fn rows_of(printed: Str) -> List<List<Text>> {
  printed.lines()[2..].map(
    line => line.split_text("  ").map(cell => Text(cell.trim())).filter(cell => not cell.is_empty())
  )
}

test "every job and every other measure has one row, with its own reason" (
  seed: u32,
  buildings: draw.BuildingCount,
  years: draw.YearCount,
) {
  set_time_limit(120s)
  portfolio = draw.odd_portfolio(seed, buildings, years)
  var plan = search(portfolio, seed, Effort(5))
  var jobs = List<List<Text>>()
  var left_out = List<List<Text>>()
  for building_index, building in portfolio.buildings {
    for measure in building.value.measures() {
      name = building.value.name_of(measure)
      planned =
        plan.forecasts[building_index].bookings().filter(booking => booking.measure == measure)
      if planned.is_empty() {
        left_out.push([building.name, name, omission(edit plan, building_index, measure).text])
      }

      for booking in planned {
        why = purpose(edit plan, building_index, booking)
        jobs.push(["{2027 + booking.year}", building.name, name, why.text])
      }
    }
  }

  sections = report(plan).split_text("\n\n").map(rows_of)
  printed_jobs: List<List<Text>> =
    sections[0].map(row => [row[0], row[1], row[2].cut(',').0, row[5]])
  expect printed_jobs.sorted() == jobs.sorted() and sections[1] == left_out
}

test "a measure's years are given in order, whether they were fixed or agreed" {
  var building = decided_school(Decisions {
    fixed: [booking_in(2, boiler)],
    agreed: [booking_in(1, boiler), booking_in(0, boiler), booking_in(0, loft)],
    ruled_out: [walls],
  })

  (building.today.equipment.worn_out_from, building.heating[0].life_years) = (0, 1)
  plan = best_plan(portfolio_of([building], [25_000, 0, 15_000, 15_000]))
  expect changes_section(plan) == """
    CHANGES
    Building  Measure  Was             Now
    School    Boiler   2027 2028 2029  2027 2029 2030

    """
}

test cents {
  0                          => "0.00"
  100_005                    => "1,000.05"
  i128(Int.max_value()) * 10 => "922,337,203,685,477,580.70"
}
