// Tells the dispatcher why a trip can't be finished, and what might change that.
import zone { Zone }
import ./history { Gap }
import ./local_time { format_instant }
import ./logbook { Logbook }
import ./minutes { Instant }
import ./planner { PlanError, can_finish }
import ./trip { Step, Trip }
import ./warnings { history_warnings }

// `message` is one line with no ending, and `warnings` is whole lines.
pub data Refusal { message: Text, warnings: Text = "" }

const sleeper_advice = "; the trip can be finished if it starts with sleeper"
const calendar_message = "the trip runs past the end of the calendar"

// `before` is the driver's logbook as the trip starts.
pub fn explain(error: PlanError, before: Logbook, gap: Gap?, trip: Trip) -> Refusal {
  proved require not can_finish(before, trip.steps, trip.time_off)
  claim if error is :stuck(clock, at) {
    advice = if can_finish(before, trip.steps, :sleeper) { sleeper_advice } else { "" }
    result.message.bytes == stuck_message(clock, at, trip.zone).bytes + advice.bytes
      and result.warnings == history_warnings(before, gap, trip.zone)
  } else {
    result == Refusal { message: calendar_message }
  }

  :stuck(clock, at) = error else return Refusal { message: calendar_message }
  var message = stuck_message(clock, at, trip.zone)
  if trip.time_off != :sleeper and runs_with_sleeper(before, trip.steps) {
    message += sleeper_advice
  }

  Refusal { message, warnings: history_warnings(before, gap, trip.zone) }
}

// The sleeper can change every rest, before the driver is stuck and after, so this takes a whole
// plan. Asking only whether it clears the blamed clock could be wrong either way.
fn runs_with_sleeper(before: Logbook, steps: [Step]) -> Bool {
  claim result == can_finish(before, steps, :sleeper)

  var book = copy before
  _ = planner.plan(edit book, steps, :sleeper) catch _ { return false }
  true
}

fn stuck_message(clock: Str, at: Instant, home: Zone) -> Text {
  "clock `{clock}` stops the driver at {format_instant(at, home)}, and no time off clears it"
}
