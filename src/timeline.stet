// A driver's log, stored as runs of one activity, so that a year costs no more than a minute.
import ./minutes { Length, longest_length }
import ./rules { Activity, Rest, ends_with_rest }
import ./schedule { extended }

// The minutes of a log from index `start` up to `end`.
data Run { activity: Activity, start: Size, end: Size }

// Whether the runs go through the whole log in order, each with the activity of its minutes.
spec fn are_runs_of(runs: [Run], log: [Activity]) -> Bool {
  (runs.last()?.end else 0) == log.size and every index, run in runs {
    run.start == (if index == 0 { 0 } else { runs[index - 1].end })
      and run.start < run.end <= log.size
      and every at in run.start..run.end { log[at] == run.activity }
  }
}

// Whether the activity last ended when the log was `end` minutes long, where 0 stands for never.
spec fn is_last_end(end: Int, log: [Activity], activity: Activity) -> Bool {
  0 <= end <= log.size
    and (end == 0 or log[end - 1] == activity)
    and every at in end..log.size { log[at] != activity }
}

pub type Timeline {
  pub readonly log: ProofOnly<List<Activity>>,  // Each minute's activity, for claims.
  runs: List<Run>,
  last_ends: [Int; 5],  // One for each activity.
}
  claim @log.size <= longest_length
  claim are_runs_of(@runs, @log)
  claim every activity: Activity { is_last_end(@last_ends[Int(activity)], @log, activity) }

pub fn Timeline.new() -> Timeline {
  claim result.log.is_empty()

  Timeline { log: proof_only([]), runs: [], last_ends: [0; 5] }
}

pub fn Timeline.size(self) -> Size {
  claim result == @log.size

  @runs.last()?.end else 0
}

pub fn Timeline.add(edit self, activity: Activity, length: Length) {
  proved require @log.size + length <= longest_length
  claim @log == extended(old @log, activity, length)

  start = @size()
  end = start + length
  @log = proof_only(extended(@log, activity, length))
  @last_ends[Int(activity)] = end
  if @runs.last()?.activity == activity {
    @runs[@runs.size - 1].end = end
  } else {
    @runs.push(Run { activity, start, end })
  }
}

// How many of the log's minutes from index `from` up to `to` have one of these activities.
pub fn Timeline.count(self, activities: [Activity], from: Int, to: Int) -> Int {
  require 0 <= from <= to <= @size()
  claim result == @log[from..to].count(activity => activities.has(activity))

  var total = 0, at = from
  while at < to {
    invariant total == @log[from..at].count(activity => activities.has(activity))

    run = @runs[@runs.partition_point(earlier => earlier.end <= at)]
    end = min(run.end, to)
    if activities.has(run.activity) { total += end - at }
    at = end
  }

  total
}

// Whether the log would end with the whole rest after `length` more minutes of one activity.
pub fn Timeline.would_complete(self, rest: Rest, next: Activity, length: Length) -> Bool {
  claim result == ends_with_rest(extended(@log, next, length), rest)

  start = @size() + length - rest.length
  start >= 0 and rest.activities.has(next) and @has_only(rest.activities, start)
}

// Whether the log has nothing but these activities from index `start` on.
fn Timeline.has_only(self, activities: [Activity], start: Size) -> Bool {
  claim result == every at in start..@log.size { activities.has(@log[at]) }

  Activity.all.all(activity => activities.has(activity) or @last_ends[Int(activity)] <= start)
}
