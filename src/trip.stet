// What the dispatcher asks for.
import zone { Zone }
import ./minutes { Instant, Length }
import ./rules { Activity, TimeOff }

// The truck should arrive by `closes`. If it comes before `opens`, it waits.
pub data Appointment { opens: Instant?, closes: Instant }

pub type Task =
  | spend(Activity, Length)  // If the activity is driving, this is a leg.
  | rest_until(TimeOff, Instant)
  | appointment(Appointment)

pub data Step { task: Task, label: Text = "" }

// The schedule's times are shown in `zone`.
pub data Trip { start: Instant, zone: Zone, steps: List<Step> }
