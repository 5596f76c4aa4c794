// What the tests share: a school with round numbers, and the village from examples/.
import ./decisions { Decisions }
import ./estate { Estate, even_years }
import ./forecast { Forecast }
import ./plan { Plan }
import ./portfolio {
  Amount, Building, Condition, Equipment, Heating, Insulation, Measure, Portfolio, Year,
}
import ./schedule { Booking, Schedule }
import ./sheets { Sheets }

pub const loft: Measure = :insulation(0)
pub const walls: Measure = :insulation(1)
pub const boiler: Measure = :heating(0)
pub const heat_pump: Measure = :heating(1)

// It's vacant in year 1, and its boiler is worn out from year 2.
pub fn school() -> Building {
  Building {
    name: "School",
    today: Condition {
      heat_kwh: 100_000,
      peak_kw: 100,
      equipment: Equipment { efficiency: 80, fuel_price: 0.1, worn_out_from: 2 },
    },
    vacant_years: Set.of([1]),
    insulation: [
      Insulation { name: "Loft", cost: 10_000, heat_saving: 20, peak_saving: 10, life_years: 20 },
      Insulation {
        name: "Walls",
        cost: 30_000,
        heat_saving: 50,
        peak_saving: 50,
        life_years: 30,
        needs_vacancy: true,
      },
    ],
    heating: [
      Heating {
        name: "Boiler",
        fixed_cost: 5000,
        cost_per_kw: 100,
        efficiency: 80,
        fuel_price: 0.1,
        life_years: 15,
      },
      Heating {
        name: "Heat pump",
        fixed_cost: 20_000,
        cost_per_kw: 500,
        max_kw: 50,
        efficiency: 400,
        fuel_price: 0.5,
        life_years: 20,
      },
    ],
  }
}

pub fn decided_school(take decisions: Decisions) -> Building { Building { ..school(), decisions } }

pub fn booking_in(year: Size, measure: Measure) -> Booking { Booking { measure, year } }

// The school's next four years, with each of these measures in its year.
pub fn school_with(bookings: [(Measure, Size)]) -> Forecast {
  var schedule = Schedule.empty(school(), 4)
  for (measure, year) in bookings { schedule.book(Booking { measure, year }) }
  Forecast(Frozen.of(school()), schedule)
}

pub fn portfolio_of(buildings: [Building], budgets: [Amount]) -> Portfolio {
  Portfolio {
    years: List.filled_by(budgets.size, year => Year {
      number: 2027 + year,
      budget: budgets[year],
    }),
    buildings: buildings.map(building => Frozen.of(building)),
  }
}

// A building's bookings as pairs, which are quicker for a test to write out.
pub fn jobs_of(plan: Plan, building_index: Size = 0) -> List<(Measure, Size)> {
  plan.forecasts[building_index].bookings().map(booking => (booking.measure, booking.year))
}

pub fn all_bookings(plan: Plan) -> List<List<Booking>> {
  plan.forecasts.map(forecast => forecast.bookings())
}

pub fn school_estate() -> Estate {
  Estate {
    years: "2027,10000,\n2028,30000.50,40000\n2029,9500,50000",
    buildings: "School,100000,100,80,0.10,18,20,2028",
    insulation: """
      School,Loft,10000,20,10,20,no
      School,Walls,30000,50,50,30,yes
      """,
    heating: """
      School,Boiler,5000,100,,80,0.10,15,no
      School,Heat pump,20000,500,50,400,0.50,20,no
      """,
  }
}

pub fn school_sheets() -> Sheets { school_estate().sheets() }

// The school over three years, with gas at 0.08 and only a better boiler on offer as heating.
pub fn gas_school() -> Estate {
  Estate {
    ..school_estate(),
    years: even_years(3, 40_000),
    buildings: "School,100000,100,80,0.08,18,20,2028",
    heating: "School,Boiler,5000,100,,92,0.08,15,no",
  }
}

pub fn village() -> Estate {
  Estate {
    years: "2027,25000,380000\n2028,60000,250000\n2029,45000,200000\n2030,45000,150000",
    buildings: """
      School,240000,140,78,0.08,17,20,2028
      Library,90000,55,82,0.08,9,20,
      """,
    insulation: """
      School,Loft,14000,15,15,30,no
      School,Walls,58000,30,30,30,yes
      Library,Loft,7500,18,18,30,no
      Library,Windows,42000,8,8,25,no
      Library,Floor,9000,10,10,30,yes
      """,
    heating: """
      School,Gas boiler,8000,150,,92,0.08,20,no
      School,Heat pump,20000,800,100,320,0.26,20,no
      Library,Heat pump,9000,750,50,320,0.26,20,no
      """,
  }
}
