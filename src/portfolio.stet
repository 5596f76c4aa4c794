// What an energy manager supplies: the years to plan, the buildings, and the measures on offer.
import unicode
import ./decisions { Decisions }

// These ranges are far beyond any real building. They keep every amount exact.
pub type Money = Decimal(2)
pub type Amount = Money where 0 <= it <= 1_000_000_000_000
pub type CostPerKw = Money where 0 <= it <= 100_000_000
pub type Rate = Decimal(4)
pub type FuelPrice = Rate where 0 <= it <= 10_000
pub type HeatKwh = Int where 0 <= it <= 1_000_000_000
pub type Kw = Decimal(3)
pub type PeakKw = Kw where 0 <= it <= 1_000_000
pub type Percent = Decimal(2)
pub type Saving = Percent where 0 <= it <= 100

// The lower limit refuses a fraction (0.85) or a heat pump's COP (3.2) typed in place of a percent.
pub type Efficiency = Percent where 10 <= it <= 10_000

pub type CalendarYear = Int where 1000 <= it <= 9999
pub type Age = Int where 0 <= it <= 9999
pub type Lifetime = Int where 1 <= it <= 9999

const hours_per_year = 8760

// Elsewhere, a `building_index` is a position in this list of buildings.
pub data Portfolio { years: List<Year>, buildings: List<Frozen<Building>> }

// The years of a plan follow one another. Elsewhere, a `year` is a position in their list.
pub data Year { number: CalendarYear, budget: Amount, target_kwh: Size? = none }

pub data Building {
  name: Text,
  today: Condition,
  vacant_years: Set<Int> = Set(),
  insulation: List<Insulation> = [],
  heating: List<Heating> = [],
  decisions: Decisions = Decisions {},
}

// The state of a building between two jobs.
pub data Condition {
  heat_kwh: HeatKwh,  // The heat that it needs in a year.
  peak_kw: PeakKw,    // The power that it needs on the coldest day.
  equipment: Equipment,
}

pub data Equipment {
  efficiency: Efficiency,
  fuel_price: FuelPrice,
  worn_out_from: Int,  // This is negative if it wore out before the plan's first year.
}

// Anything that lowers the demand for heat. The two savings are separate because some measures,
// such as time controls, save energy but do nothing on the coldest day.
pub data Insulation {
  name: Text,
  cost: Amount,
  heat_saving: Saving,
  peak_saving: Saving,
  life_years: Lifetime,
  needs_vacancy: Bool = false,
}

// A kind of equipment that can replace a building's heating. Its price depends on its size.
pub data Heating {
  name: Text,
  fixed_cost: Amount,
  cost_per_kw: CostPerKw,
  max_kw: Size? = none,
  efficiency: Efficiency,
  fuel_price: FuelPrice,
  life_years: Lifetime,
  needs_vacancy: Bool = false,
}

// A position in one of a building's two lists.
pub type Measure = insulation(Size) | heating(Size)

// The energy that has to be bought in a year, rounded up.
pub fn Condition.use_kwh(self) -> Int {
  claim 0 <= result <= 10 * @heat_kwh
  claim result * @equipment.efficiency.units >= @heat_kwh * 10_000
  claim (result - 1) * @equipment.efficiency.units < @heat_kwh * 10_000

  (@heat_kwh * Percent(100).units).ceil_div(@equipment.efficiency.units)
}

// The price of a year's energy, to the nearest cent.
pub fn Condition.fuel_bill(self) -> Money {
  claim -50 < result.units * 100 - @use_kwh() * @equipment.fuel_price.units <= 50

  Money.units((@use_kwh() * @equipment.fuel_price.units + 50) / 100)
}

// No building's peak is below its average, so if this is false, one of the two is a mistake.
pub fn Condition.can_peak_deliver_heat(self) -> Bool { @peak_kw * hours_per_year >= Kw(@heat_kwh) }

// Heating of this size meets the peak, and can deliver the year's heat in 365 days.
pub spec fn Condition.is_covered_by(self, size_kw: Int) -> Bool {
  size_kw * 1000 >= @peak_kw.units and size_kw * 24 * 365 >= @heat_kwh
}

// The fewest whole kilowatts that cover the demand. The peak decides that, unless several measures
// together have cut it by far more than the year's heat.
pub fn Condition.size_kw(self) -> Size {
  claim @is_covered_by(result) and not @is_covered_by(result - 1)

  max(@peak_kw.to_int(:ceiling), @heat_kwh.ceil_div(hours_per_year))
}

pub fn Condition.is_worn_out(self, year: Int) -> Bool { year >= @equipment.worn_out_from }

pub spec fn Building.offers(self, measure: Measure) -> Bool {
  match measure {
    :insulation(index) => index < @insulation.size
    :heating(index) => index < @heating.size
  }
}

pub fn Building.measures(self) -> List<Measure> {
  claim every measure: Measure { result.has(measure) == @offers(measure) }

  List.filled_by(@insulation.size, index => Measure.insulation(index))
    + List.filled_by(@heating.size, index => Measure.heating(index))
}

pub fn Building.name_of(self, measure: Measure) -> Str {
  match measure {
    :insulation(index) => @insulation[index].name
    :heating(index) => @heating[index].name
  }
}

// Takes a key from `unicode.name_key`.
pub fn Building.measure_named(self, key: Str) -> Measure? {
  @measures().first_where(measure => unicode.name_key(@name_of(measure)) == key)
}

pub fn Building.needs_vacancy(self, measure: Measure) -> Bool {
  match measure {
    :insulation(index) => @insulation[index].needs_vacancy
    :heating(index) => @heating[index].needs_vacancy
  }
}

pub fn Building.vacancy_allows(self, measure: Measure, year: Size) -> Bool {
  not @needs_vacancy(measure) or @vacant_years.has(year)
}
