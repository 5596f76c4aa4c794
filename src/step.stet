// A few changes that a walk has made to its plan, and then keeps or undoes together.
import ./forecast { Forecast }
import ./plan { Plan }

pub type Step { replaced: List<Replaced> }

// The forecast that a building had before one of the changes.
data Replaced { building_index: Size, forecast: Forecast }

pub fn Step.new() -> Step { Step { replaced: [] } }

pub fn Step.is_empty(self) -> Bool { @replaced.is_empty() }

pub spec fn Step.can_be_undone_in(self, plan: Plan) -> Bool {
  every each in @replaced { plan.is_place_for(each.building_index, each.forecast) }
}

// Gives a building another forecast, as part of this step.
pub fn Step.apply(edit self, edit plan: Plan, building_index: Size, take forecast: Forecast) {
  proved require plan.is_place_for(building_index, forecast) and @can_be_undone_in(plan)
  claim plan.has_portfolio_of(old plan) and @can_be_undone_in(plan)

  @replaced.push(Replaced { building_index, forecast: plan.exchange(building_index, forecast) })
}

pub fn Step.undo(take self, edit plan: Plan) {
  proved require @can_be_undone_in(plan)
  claim plan.has_portfolio_of(old plan)

  while @replaced.pop() is some(last) { _ = plan.exchange(last.building_index, last.forecast) }
}
