// Steps in safety.stet's proof that no plan takes a driver past a limit.
import ./rules { Activity, Clock, reading }
import ./schedule {
  Span, Stage, Terms, after_spans, after_stages, extended, is_legal_drive, is_planned,
  may_all_follow,
}

// Each minute of driving from index `first` on ends with every clock within its limit.
pub spec fn is_legal_from(first: Int, log: [Activity], clocks: [Clock]) -> Bool {
  every at, activity in log {
    if at >= first and activity == :drive {
      every clock in clocks { reading(log[..at + 1], clock) <= clock.limit }
    }
  }
}

// What each span of a plan promises about its own minutes holds of the whole log.
pub proof fn stages_are_legal(stages: [Stage], history: [Activity], terms: Terms) {
  require is_planned(stages, history, terms)
  claim is_legal_from(history.size, after_stages(history, stages), terms.clocks)

  if stages.last() is some(last) {
    earlier = stages[..stages.size - 1]
    stages_are_legal(earlier, history, terms)
    spans_stay_legal(history.size, last.spans, after_stages(history, earlier), terms)
  }
}

proof fn spans_stay_legal(first: Int, spans: [Span], log: [Activity], terms: Terms) {
  require is_legal_from(first, log, terms.clocks), may_all_follow(spans, log, terms)
  claim is_legal_from(first, after_spans(log, spans), terms.clocks)

  if spans.last() is some(last) {
    earlier = spans[..spans.size - 1]
    spans_stay_legal(first, earlier, log, terms)
    minutes_stay_legal(first, after_spans(log, earlier), last.activity, last.length, terms.clocks)
  }
}

proof fn minutes_stay_legal(
  first: Int,
  log: [Activity],
  activity: Activity,
  length: Int,
  clocks: [Clock],
) {
  require is_legal_from(first, log, clocks),
    activity != :drive or is_legal_drive(length, log, clocks)
  claim is_legal_from(first, extended(log, activity, length), clocks)

  if length > 0 { minutes_stay_legal(first, log, activity, length - 1, clocks) }
}
