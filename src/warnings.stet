// When the dispatcher is warned, and in what words. A report has all three kinds of warning: for a
// short history, for assumed time and for an undone step. A refusal has the first two.
import printf
import zone { Zone }
import ./history { Gap }
import ./local_time { format_instant }
import ./logbook { Logbook }
import ./minutes { Instant, format_length }
import ./rules { Activity, Clock, settles }
import ./schedule { Stage }

// A clock may read too low if the history doesn't settle it, or stops before the trip starts. The
// dispatcher has to know of both.
pub fn history_warnings(before: Logbook, gap: Gap?, home: Zone) -> Text {
  // Each unsettled clock has a warning. The gap's comes last, and there's no other.
  spec unsettled = before.rules.clocks.filter(clock => not settles(before.log, clock))
  claim result.bytes
    == unsettled.flat_map(clock => clock_warning(clock, before.began, home).bytes)
      + (if gap is some(assumed) { gap_warning(assumed, home).bytes } else { [] })

  var text = ""
  for index, clock in before.rules.clocks {
    if before.is_too_short_for(index) { text += clock_warning(clock, before.began, home) }
  }

  if gap is some(assumed) { text += gap_warning(assumed, home) }
  text
}

fn clock_warning(clock: Clock, began: Instant, home: Zone) -> Text {
  name = printf.replace_control_chars(clock.name)
  time = format_instant(began, home)
  "Warning: the history is too short for clock {name}, which is taken to be empty at {time}.\n"
}

fn gap_warning(gap: Gap, home: Zone) -> Text {
  "Warning: the history stops at {format_instant(gap.from, home)}, and the "
    + "{format_length(gap.length)} until the trip starts is taken to be {gap.activity.name}.\n"
}

// A step that isn't done has no row of its own, so what comes after it may look better than it is.
pub fn step_warnings(stages: [Stage], home: Zone) -> Text {
  claim result.bytes
    == stages.filter_map(stage => undone(stage)).flat_map(step => step_warning(step, home).bytes)

  var text = ""
  for step in stages.filter_map(stage => undone(stage)) { text += step_warning(step, home) }
  text
}

// A `work until` or `drive until` step that got not one minute of its activity.
data Undone { activity: Activity, end: Instant, label: Text, reached: Instant }

// Returns none for any other step. Waiting or time off that's left out is no job left undone.
fn undone(stage: Stage) -> Undone? {
  claim (result is not none)
    == (stage.step.task is :spend_until(activity, _)
      and activity is :work | :drive
      and stage.spans.sum(span => if span.activity == activity { span.length } else { 0 }) == 0)
  claim if result is some(step) and stage.step.task is :spend_until(activity, end) {
    step == Undone { activity, end, label: stage.step.label, reached: stage.start }
  }

  :spend_until(activity, end) = stage.step.task else return none
  if activity is not :work | :drive or stage.spans.any(span => span.activity == activity) {
    return none
  }

  Undone { activity, end, label: stage.step.label, reached: stage.start }
}

fn step_warning(step: Undone, home: Zone) -> Text {
  label = if step.label.is_empty() { "" } else { " \"{printf.replace_control_chars(step.label)}\"" }
  "Warning: {step.activity.name} until {format_instant(step.end, home)}{label} is reached at "
    + "{format_instant(step.reached, home)}, and none of it is done.\n"
}
