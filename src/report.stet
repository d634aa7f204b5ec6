// Lays out a planned trip for the dispatcher.
import unicode { Align }
import zone { Zone }
import ./history { Gap }
import ./local_time { format_instant }
import ./logbook { Logbook }
import ./minutes { format_length }
import ./rules { Clock, TimeOff }
import ./schedule { Span, Stage, is_planned }
import ./warnings { history_warnings, step_warnings }

// `before` is the driver's logbook as the trip starts.
pub fn format(before: Logbook, gap: Gap?, stages: [Stage], home: Zone) -> Text {
  proved require any time_off: TimeOff { is_planned(stages, before.log, before.terms(time_off)) }

  // The report ends with all of its warnings.
  claim result.bytes.ends_with(
    history_warnings(before, gap, home).bytes + step_warnings(stages, home).bytes
  )

  sections = [
    schedule_table(before, stages, home),
    appointment_table(stages, home),
    history_warnings(before, gap, home) + step_warnings(stages, home),
  ]
  sections.filter(section => not section.is_empty()).join("\n")
}

fn schedule_table(before: Logbook, stages: [Stage], home: Zone) -> Text {
  proved require any time_off: TimeOff { is_planned(stages, before.log, before.terms(time_off)) }

  clocks = before.rules.clocks
  var rows: List<List<Text>> = [
    row(["Time", "Activity", "Length"], clocks.map(clock => clock.name), "Note"),
    row(["Limits", "", ""], clocks.map(clock => format_length(clock.limit))),
    row(["Before the trip", "", ""], before.readings().map(used => format_length(used))),
  ]

  var end = before.now()
  for stage in stages {
    for span in stage.spans {
      rows.push(
        row(
          [format_instant(span.start, home), span.activity.name, format_length(span.length)],
          span.readings.map(used => format_length(used)),
          note(span, stage.step.label, clocks),
        )
      )
      end = span.start + span.length
    }
  }

  rows.push([format_instant(end, home), "end"])
  alignments = List.filled(2, Align.left) + List.filled(1 + clocks.size, Align.right)
  unicode.format_table(rows, alignments)
}

fn row(
  take first_cells: List<Text>,
  take clock_cells: List<Text>,
  last_cell: Str = "",
) -> List<Text> {
  var cells = first_cells + clock_cells
  if not last_cell.is_empty() { cells.push(last_cell) }
  cells
}

fn note(span: Span, label: Str, clocks: [Clock]) -> Text {
  proved require every index in span.forced_by { 0 <= index < clocks.size }

  if span.forced_by.is_empty() { return label }
  "rest forced by {span.forced_by.map(index => clocks[index].name).join(", ")}"
}

fn appointment_table(stages: [Stage], home: Zone) -> Text {
  var rows = List<List<Text>>()
  for stage in stages {
    :appointment(slot) = stage.step.task else continue
    rows.push([
      if stage.step.label.is_empty() { "No. {rows.size + 1}" } else { stage.step.label },
      format_instant(slot.closes, home),
      format_instant(stage.start, home),
      if stage.lateness() is some(late) { "MISSED by {format_length(late)}" } else { "kept" },
    ])
  }

  if rows.is_empty() { return "" }
  rows.insert(0, ["Appointment", "Due by", "Arrival", "Result"])
  unicode.format_table(rows, [])
}
