// The smallest steps from one plan to another.
import ./forecast { Forecast }
import ./plan { Plan }
import ./schedule { Booking }

// Drops a job, adds one, or both, which can move a job or put another in its place.
pub data Change { building: Size, cancel: Booking? = none, book: Booking? = none }

// The building's forecast after this change. Fails with a job.Obstacle if it can't be carried out.
pub fn Change.forecast(self, plan: Plan) -> Forecast {
  claim if succeeds {
    identical(result.building, plan.forecasts[@building].building)
  }

  current = plan.forecasts[@building]
  var schedule = current.schedule
  if @cancel is some(booking) { schedule.cancel(booking) }
  if @book is some(booking) { schedule.book(booking) }
  Forecast(current.building, schedule)
}
