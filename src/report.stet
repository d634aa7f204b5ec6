// Lays out a planned trip for the dispatcher.
import printf
import unicode { Align }
import zone { Zone }
import ./history { Gap }
import ./local_time { format_instant }
import ./logbook { Logbook }
import ./minutes { Instant, format_length }
import ./rules { Clock, TimeOff, settles }
import ./schedule { Span, Stage, Undone, is_planned }

// `before` is the driver's logbook as the trip starts.
pub fn format(before: Logbook, gap: Gap?, stages: [Stage], home: Zone) -> Text {
  proved require any time_off: TimeOff {
    is_planned(stages, before.log, before.began, before.rules.clocks, time_off)
  }

  claim every clock in before.rules.clocks {
    settles(before.log, clock) or result.contains(clock_warning(clock, before.began, home))
  }

  claim result.bytes.ends_with(
    history_warnings(before, gap, home).bytes + step_warnings(stages, home).bytes
  )
  claim if gap is some(assumed) {
    result.bytes.ends_with(gap_warning(assumed, home).bytes + step_warnings(stages, home).bytes)
  }

  sections = [
    schedule_table(before, stages, home),
    appointment_table(stages, home),
    history_warnings(before, gap, home) + step_warnings(stages, home),
  ]
  sections.filter(section => not section.is_empty()).join("\n")
}

fn schedule_table(before: Logbook, stages: [Stage], home: Zone) -> Text {
  proved require any time_off: TimeOff {
    is_planned(stages, before.log, before.began, before.rules.clocks, time_off)
  }

  clocks = before.rules.clocks
  var rows: List<List<Text>> = [
    row(["Time", "Activity", "Length"], clocks.map(clock => clock.name), "Note"),
    row(["Limits", "", ""], clocks.map(clock => format_length(clock.limit))),
    row(["Before the trip", "", ""], before.readings().map(used => format_length(used))),
  ]

  var end = before.now()
  for stage in stages {
    for span in stage.spans {
      rows.push(
        row(
          [format_instant(span.start, home), span.activity.name, format_length(span.length)],
          span.readings.map(used => format_length(used)),
          note(span, stage.step.label, clocks),
        )
      )
      end = span.start + span.length
    }
  }

  rows.push([format_instant(end, home), "end"])
  alignments = List.filled(2, Align.left) + List.filled(1 + clocks.size, Align.right)
  unicode.format_table(rows, alignments)
}

fn row(
  take first_cells: List<Text>,
  take clock_cells: List<Text>,
  last_cell: Str = "",
) -> List<Text> {
  var cells = first_cells + clock_cells
  if not last_cell.is_empty() { cells.push(last_cell) }
  cells
}

fn note(span: Span, label: Str, clocks: [Clock]) -> Text {
  proved require every index in span.forced_by { 0 <= index < clocks.size }

  if span.forced_by.is_empty() { return label }
  "rest forced by {span.forced_by.map(index => clocks[index].name).join(", ")}"
}

fn appointment_table(stages: [Stage], home: Zone) -> Text {
  var rows = List<List<Text>>()
  for stage in stages {
    :appointment(slot) = stage.step.task else continue
    rows.push([
      if stage.step.label.is_empty() { "No. {rows.size + 1}" } else { stage.step.label },
      format_instant(slot.closes, home),
      format_instant(stage.start, home),
      if stage.lateness() is some(late) { "MISSED by {format_length(late)}" } else { "kept" },
    ])
  }

  if rows.is_empty() { return "" }
  rows.insert(0, ["Appointment", "Due by", "Arrival", "Result"])
  unicode.format_table(rows, [])
}

// A clock may read too low if the history doesn't settle it, or stops before the trip starts. The
// dispatcher has to know of both.
pub fn history_warnings(before: Logbook, gap: Gap?, home: Zone) -> Text {
  claim every clock in before.rules.clocks {
    settles(before.log, clock) or result.contains(clock_warning(clock, before.began, home))
  }

  // The gap's warning comes last, and there's no other.
  spec unsettled = before.rules.clocks.filter(clock => not settles(before.log, clock))
  claim result.bytes
    == unsettled.flat_map(clock => clock_warning(clock, before.began, home).bytes)
      + (if gap is some(assumed) { gap_warning(assumed, home).bytes } else { [] })

  var text = ""
  for index, clock in before.rules.clocks {
    if before.is_too_short_for(index) { text += clock_warning(clock, before.began, home) }
  }

  if gap is some(assumed) { text += gap_warning(assumed, home) }
  text
}

fn clock_warning(clock: Clock, began: Instant, home: Zone) -> Text {
  name = printf.replace_control_chars(clock.name)
  time = format_instant(began, home)
  "Warning: the history is too short for clock {name}, which is taken to be empty at {time}.\n"
}

fn gap_warning(gap: Gap, home: Zone) -> Text {
  "Warning: the history stops at {format_instant(gap.from, home)}, and the "
    + "{format_length(gap.length)} until the trip starts is taken to be {gap.activity.name}.\n"
}

// A step that isn't done has no row of its own, so what comes after it may look better than it is.
fn step_warnings(stages: [Stage], home: Zone) -> Text {
  claim result.bytes
    == stages.filter_map(stage => stage.undone()).flat_map(step => step_warning(step, home).bytes)

  var text = ""
  for step in stages.filter_map(stage => stage.undone()) { text += step_warning(step, home) }
  text
}

fn step_warning(step: Undone, home: Zone) -> Text {
  label = if step.label.is_empty() { "" } else { " \"{printf.replace_control_chars(step.label)}\"" }
  "Warning: {step.activity.name} until {format_instant(step.end, home)}{label} is reached at "
    + "{format_instant(step.reached, home)}, and none of it is done.\n"
}
