import ./decisions { Decisions }
import ./draw
import ./model { Outcome, breaks_a_decision, excess, is_overspent, merit, paid_out, total_of }
import ./portfolio { Amount, Building, Portfolio }
import ./samples {
  all_bookings, boiler, booking_in, heat_pump, jobs_of, loft, portfolio_of, school, walls,
}
import ./search { Effort, best_plan, search }

fn purposes(portfolio: Portfolio) -> List<Purpose> {
  var plan = best_plan(portfolio)
  bookings = plan.forecasts[0].bookings()
  bookings.map(booking => purpose(edit plan, 0, booking))
}

test "a job pays, replaces old heating or is for the target" {
  var portfolio = portfolio_of([school()], [99_000, 99_000, 99_000])
  expect purposes(portfolio) == [:pays, :pays, :replacement]

  portfolio.years.truncate(2)
  portfolio.years[1].target_kwh = 20_000
  expect purposes(portfolio) == [:pays, :pays, :target]
}

test "insulation can be there so that heating fits its budget, or its largest size" {
  var building = school()
  for edit insulation in building.insulation { insulation.life_years = 1 }
  if each(true, false) {
    building.heating[0].cost_per_kw = 300
  } else {
    building.heating[0].max_kw = 50
  }

  expect purposes(portfolio_of([building], [0, 30_000, 20_000])) == [:smaller_heating, :replacement]
}

test "a kept job has its usual reason, if one is true" {
  agreed = [booking_in(0, loft), booking_in(1, walls), booking_in(2, boiler)]
  var building = Building { ..school(), decisions: Decisions { agreed } }
  building.insulation[1].life_years = 1
  expect purposes(portfolio_of([building], [10_000, 30_000, 14_000]))
    == [:pays, :agreed, :replacement]
  expect purposes(portfolio_of([building], [10_000, 30_000, 13_999.99]))
    == [:pays, :smaller_heating, :replacement]
}

test "a boiler doesn't pay for itself if it's scrapped before it has" {
  // It would cost 15,000, and save 2,500 in each of the two years before the heat pump is bought.
  var building = Building { ..school(), insulation: [] }
  building.today.equipment.worn_out_from = 10
  building.heating[0].efficiency = 100
  (building.heating[1].max_kw, building.heating[1].fuel_price) = (none, 0.1)
  expect jobs_of(best_plan(portfolio_of([building], [15_000, 0, 70_000]))) == [(heat_pump, 2)]
}

fn omission_from_school(measure: Measure, budgets: [Amount]) -> Omission {
  var plan = best_plan(portfolio_of([school()], budgets))
  omission(edit plan, 0, measure)
}

test omission_from_school {
  walls, [99_000]                     => :never_vacant
  heat_pump, [99_000]                 => :too_small
  boiler, [99_000]                    => :does_not_pay
  boiler, [0]                         => :does_not_pay
  heat_pump, [99_000, 99_000, 99_000] => :other_heating
  walls, [99_000, 29_999.99]          => :no_budget
  boiler, [0, 0, 0]                   => :no_budget
}

test "heating that pays can be left out for the target, or for its short life" {
  var building = Building { ..school(), insulation: [] }
  (building.heating[0].efficiency, building.heating[0].fuel_price) = (70, 0.01)
  var portfolio = portfolio_of([building], [99_000])
  expect purposes(portfolio) == [:pays]

  portfolio.years[0].target_kwh = 125_000
  var plan = best_plan(portfolio)
  expect omission(edit plan, 0, boiler) == :against_target

  // It can only be bought in the first year, and wouldn't last the second.
  (building.heating[0].life_years, building.heating[0].needs_vacancy) = (1, true)
  building.vacant_years = Set.of([0])
  plan = best_plan(portfolio_of([building], [99_000, 99_000]))
  expect omission(edit plan, 0, boiler) == :wears_out_sooner
}

test "an overlap is only blamed for heating that could otherwise be done" {
  // The walls are done in year 1, and the heat pump only fits after them.
  (max_kw, vacant_years, expected): (Size, List<Int>, Omission) = each(
    (50, [2], :other_heating),
    (49, [2], :too_small),
    (50, [0], :too_small),
    (50, [], :never_vacant),
    (49, [], :never_vacant),
  )

  bookings = [booking_in(1, walls), booking_in(each(1, 2), boiler)]
  var building = Building { ..school(), vacant_years: Set.of(vacant_years) }
  building.decisions = Decisions { fixed: bookings, ruled_out: [loft] }
  building.insulation[1].needs_vacancy = false
  (building.heating[1].max_kw, building.heating[1].needs_vacancy) = (max_kw, true)
  var plan = best_plan(portfolio_of([building], [99_000, 99_000, 99_000]))
  expect omission(edit plan, 0, heat_pump) == expected
}

// A plan's jobs, for the model to try changes on. What follows asks it whether each reason is true.
data Trial { portfolio: Portfolio, bookings: List<List<Booking>>, building_index: Size }

fn Trial.now(self) -> Outcome {
  total_of(@portfolio, @bookings) else panic("the model refuses the plan")
}

fn Trial.without(self, booking: Booking) -> Outcome? {
  var bookings = @bookings
  bookings[@building_index].retain(other => other != booking)
  total_of(@portfolio, bookings)
}

// New heating takes the place of any other in its year.
fn Trial.bookings_after_adding(self, measure: Measure, year: Size) -> List<List<Booking>> {
  var bookings = @bookings
  bookings[@building_index].retain(
    booking => not (measure is :heating(_)
      and booking.measure is :heating(_)
      and booking.year == year)
  )
  bookings[@building_index].push(Booking { measure, year })
  bookings
}

fn Trial.with_any_size_on_offer(self) -> Trial {
  var trial = self
  trial.portfolio.buildings[@building_index].edit_value(building => {
    for edit offer in building.heating { offer.max_kw = none }
  })

  trial
}

fn Trial.with_no_decisions(self) -> Trial {
  var trial = self
  trial.portfolio.buildings[@building_index].edit_value(each => { each.decisions = Decisions {} })
  trial
}

fn Trial.is_purpose(self, booking: Booking, given: Purpose) -> Bool {
  decisions = @portfolio.buildings[@building_index].decisions
  if decisions.fixed.has(booking) { return given is :fixed }

  (now, without, years) = (@now(), @without(booking), @portfolio.years)
  unlimited = @with_any_size_on_offer().without(booking) else panic("only a size can be in the way")
  pays = unlimited.cost > now.cost
  match given {
    :replacement => booking.measure is :heating(_) and unlimited.worn > now.worn
    :pays => pays
    :fixed => false
    :agreed => decisions.agreed.has(booking)
      and not [Purpose.replacement, :pays, :target, :smaller_heating].any(
        usual => @is_purpose(booking, usual)
      )
    :target => not pays and excess(unlimited, years) > excess(now, years)
    :smaller_heating => not pays and booking.measure is :insulation(_) and match without {
      none => true
      some(other) => @bookings[@building_index].any(
        later => later.measure is :heating(_)
          and later.year >= booking.year
          and other.cents[later.year] > years[later.year].budget.units
      )
    }
  }
}

// Heating that the plan replaces has had its whole life, so by then it has paid or it never will.
fn Trial.is_scrapped_at_a_loss(self, booking: Booking) -> Bool {
  booking.measure is :heating(_)
    and @bookings[@building_index].any(
      later => later.measure is :heating(_) and later.year > booking.year
    )
    and @without(booking) is some(without)
    and paid_out(without) <= paid_out(@now())
}

fn Trial.is_omission(self, measure: Measure, given: Omission) -> Bool {
  (now, years) = (@now(), @portfolio.years)
  building = @portfolio.buildings[@building_index]
  if building.decisions.ruled_out.has(measure) { return given is :ruled_out }
  if building.decisions.done.has(measure) { return given is :already_done }

  needs_vacancy = match measure {
    :insulation(index) => building.insulation[index].needs_vacancy
    :heating(index) => building.heating[index].needs_vacancy
  }

  is_shut_out = needs_vacancy
    and every year in 0..years.size { not building.vacant_years.has(year) }
  additions = List.filled_by(years.size, year => @bookings_after_adding(measure, year))
  undecided = @with_no_decisions()
  is_crowded_out = additions.any(
    bookings => breaks_a_decision(building.value, bookings[@building_index])
      and total_of(undecided.portfolio, bookings) is not none
  )
  options = additions.filter_map(bookings => total_of(@portfolio, bookings))
  better = options.filter(option => merit(option, years) < merit(now, years))
  cheaper = options.filter(option => option.cost < now.cost)
  is_unhelpful = not options.is_empty() and better.is_empty()
  if is_crowded_out and better.is_empty() {
    return given is :other_heating and measure is :heating(_)
  }

  match given {
    :never_vacant => is_shut_out
    :too_small => measure is :heating(_) and options.is_empty() and not is_shut_out
    :does_not_pay => is_unhelpful and cheaper.is_empty()
    :wears_out_sooner => is_unhelpful and cheaper.any(option => option.worn > now.worn)
    :against_target =>
      is_unhelpful and cheaper.any(option => excess(option, years) > excess(now, years))
    :other_heating => is_unhelpful
      and measure is :heating(_)
      and @bookings[@building_index].any(booking => booking.measure is :heating(_))
    :no_budget => not better.is_empty() and better.all(option => is_overspent(option, years))
    :ruled_out | :already_done => false
  }
}

// Checks every reason for a drawn portfolio's plan, and returns their texts.
fn true_reasons(
  seed: Int,
  building_count: Size,
  year_count: Size,
  has_decisions: Bool,
) -> List<Text> {
  var portfolio = draw.odd_portfolio(seed, building_count, year_count)
  if has_decisions { portfolio = draw.with_decisions(portfolio, seed) }
  var plan = search(portfolio, seed, Effort(20)), texts = List<Text>()
  bookings = all_bookings(plan)
  for building_index in 0..building_count {
    trial = Trial { portfolio, bookings, building_index }
    for booking in bookings[building_index] {
      given = purpose(edit plan, building_index, booking)
      expect trial.is_purpose(booking, given)
      if trial.is_scrapped_at_a_loss(booking) {
        expect given is :replacement | :target | :fixed | :agreed
      }

      texts.push(given.text)
    }

    for measure in portfolio.buildings[building_index].value.measures() {
      if bookings[building_index].any(booking => booking.measure == measure) { continue }
      given = omission(edit plan, building_index, measure)
      expect trial.is_omission(measure, given)
      texts.push(given.text)
    }
  }

  texts
}

test "every reason is true of a drawn portfolio" (
  seed: u32,
  buildings: draw.BuildingCount,
  years: draw.YearCount,
) {
  set_time_limit(120s)
  _ = true_reasons(seed, buildings, years, each(false, true))
}

test "the drawn portfolios give each of the reasons several times" {
  set_time_limit(120s)
  given = List
    .filled_by(600, seed => true_reasons(seed, 1 + seed % 6, 1 + seed % 5, seed >= 300))
    .flat_map(texts => texts)
  for reason in Purpose.all { expect given.count(text => text == reason.text) >= 3 }
  for reason in Omission.all { expect given.count(text => text == reason.text) >= 3 }
}
