// What the dispatcher asks for.
import zone { Zone }
import ./minutes { Instant, Length }
import ./rules { Activity, TimeOff }

// The truck should arrive by `closes`. If it comes before `opens`, it waits. That's time off
// duty if the driver is resting.
pub data Appointment { opens: Instant?, closes: Instant, is_resting: Bool = false }

pub type Task =
  | spend(Activity, Length)         // If the activity is driving, this is a leg.
  | spend_until(Activity, Instant)  // Any rests that driving needs come out of this time.
  | appointment(Appointment)

pub data Step { task: Task, label: Text = "" }

// The schedule's times are shown in `zone`. Inserted rests, and the waits of resting appointments,
// are spent as `time_off`.
pub data Trip { start: Instant, zone: Zone, time_off: TimeOff, steps: List<Step> }
