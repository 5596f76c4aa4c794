// A building with round numbers, which the tests share.
import ./decisions { Decisions }
import ./forecast { Forecast }
import ./plan { Plan }
import ./portfolio {
  Amount, Building, Condition, Equipment, Heating, Insulation, Measure, Portfolio, Year,
}
import ./schedule { Booking, Schedule }
import ./sheets { Sheets }

pub const loft: Measure = :insulation(0)
pub const walls: Measure = :insulation(1)
pub const boiler: Measure = :heating(0)
pub const heat_pump: Measure = :heating(1)

// It's vacant in year 1, and its boiler is worn out from year 2.
pub fn school() -> Building {
  Building {
    name: "School",
    today: Condition {
      heat_kwh: 100_000,
      peak_kw: 100,
      equipment: Equipment { efficiency: 80, fuel_price: 0.1, worn_out_from: 2 },
    },
    vacant_years: Set.of([1]),
    insulation: [
      Insulation { name: "Loft", cost: 10_000, heat_saving: 20, peak_saving: 10, life_years: 20 },
      Insulation {
        name: "Walls",
        cost: 30_000,
        heat_saving: 50,
        peak_saving: 50,
        life_years: 30,
        needs_vacancy: true,
      },
    ],
    heating: [
      Heating {
        name: "Boiler",
        fixed_cost: 5000,
        cost_per_kw: 100,
        efficiency: 80,
        fuel_price: 0.1,
        life_years: 15,
      },
      Heating {
        name: "Heat pump",
        fixed_cost: 20_000,
        cost_per_kw: 500,
        max_kw: 50,
        efficiency: 400,
        fuel_price: 0.5,
        life_years: 20,
      },
    ],
  }
}

pub fn decided_school(take decisions: Decisions) -> Building { Building { ..school(), decisions } }

pub fn job_in(year: Size, measure: Measure) -> Booking { Booking { measure, year } }

// The school's next four years, with each of these measures in its year.
pub fn school_with(bookings: [(Measure, Size)]) -> Forecast {
  var schedule = Schedule.empty(school(), 4)
  for (measure, year) in bookings { schedule.book(Booking { measure, year }) }
  Forecast(Frozen.of(school()), schedule)
}

pub fn portfolio_of(buildings: [Building], budgets: [Amount]) -> Portfolio {
  Portfolio {
    years: List.filled_by(budgets.size, year => Year {
      number: 2027 + year,
      budget: budgets[year],
    }),
    buildings: buildings.map(building => Frozen.of(building)),
  }
}

pub fn jobs_of(plan: Plan, building: Size = 0) -> List<(Measure, Size)> {
  plan.forecasts[building].bookings().map(booking => (booking.measure, booking.year))
}

pub fn all_jobs(plan: Plan) -> List<List<(Measure, Size)>> {
  List.filled_by(plan.forecasts.size, building => jobs_of(plan, building))
}

pub fn school_sheets() -> Sheets {
  Sheets {
    years: """
      year,budget,target_kwh
      2027,10000,
      2028,30000.50,40000
      2029,9500,50000
      """,
    buildings: """
      building,heat_kwh,peak_kw,efficiency_percent,fuel_price,age_years,life_years,vacant_years
      School,100000,100,80,0.10,18,20,2028
      """,
    insulation: """
      building,measure,cost,heat_saving_percent,peak_saving_percent,life_years,needs_vacancy
      School,Loft,10000,20,10,20,no
      School,Walls,30000,50,50,30,yes
      """,
    heating: """
      building,measure,fixed_cost,cost_per_kw,max_kw,efficiency_percent,fuel_price,life_years,needs_vacancy
      School,Boiler,5000,100,,80,0.10,15,no
      School,Heat pump,20000,500,50,400,0.50,20,no
      """,
  }
}
