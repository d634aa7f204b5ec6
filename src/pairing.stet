// Follows a driver's progress with one split rest, without looking back through the log.
import ./rules { Activity }
import ./schedule { extended }
import ./split { SplitRest, Stretch, last_pair, last_stretch, part_before, time_asleep }
import ./split_lemmas { a_stretch_ends, a_stretch_goes_on, sleep_goes_on }

// Unbroken time in the rest's activities, and the longest unbroken sleeper time in it.
data Spell { start: Size = 0, end: Size = 0, sleep: Size = 0 }

pub type Pairing {
  current: Spell = Spell {},  // The stretch that the log ends with.
  earlier: Spell = Spell {},  // The latest part that's over.
  asleep_since: Size = 0,

  // Where the latest complete pair is. These are 0 until there's one.
  pub readonly first_end: Size = 0,
  pub readonly second_start: Size = 0,
  pub readonly second_end: Size = 0,
}

spec fn is_same(spell: Spell, stretch: Stretch) -> Bool {
  spell.start == stretch.start and spell.end == stretch.end and spell.sleep == stretch.sleep
}

pub spec fn follows(pairing: Pairing, log: [Activity], split: SplitRest) -> Bool {
  pair = last_pair(log, split)
  is_same(pairing.current, last_stretch(log, split))
    and is_same(pairing.earlier, part_before(log, split))
    and pairing.asleep_since == log.size - time_asleep(log)
    and pairing.first_end == pair.first_end
    and pairing.second_start == pair.second_start
    and pairing.second_end == pair.second_end
}

pub fn Pairing.new() -> Pairing { Pairing {} }

// The progress once `activity` has gone on until the log is `end` minutes long. A pair stays
// complete for as long as its second part goes on, so only that last minute needs a look.
pub fn Pairing.after(self, split: SplitRest, activity: Activity, end: Size) -> Pairing {
  claim every log: List<Activity> {
    if follows(self, log, split) and end > log.size {
      follows(result, extended(log, activity, end - log.size), split)
    }
  } by {
    sleep_goes_on(log, activity, end - log.size)
    if split.activities.has(activity) {
      a_stretch_goes_on(log, split, activity, end - log.size)
    } else {
      a_stretch_ends(log, split, activity, end - log.size)
    }
  }

  asleep_since = if activity == :sleeper { @asleep_since } else { end }
  if not split.activities.has(activity) {
    earlier = if @current.length() >= split.part { @current } else { @earlier }
    return Pairing { ..self, current: Spell { start: end, end }, earlier, asleep_since }
  }

  current = Spell { start: @current.start, end, sleep: max(@current.sleep, end - asleep_since) }
  next = Pairing { ..self, current, asleep_since }
  if not completes(split, @earlier, current) { return next }
  Pairing { ..next, first_end: @earlier.end, second_start: current.start, second_end: end }
}

fn Spell.length(self) -> Int { @end - @start }

fn completes(split: SplitRest, first: Spell, second: Spell) -> Bool {
  min(first.length(), second.length()) >= split.part
    and first.length() + second.length() >= split.total
    and max(first.sleep, second.sleep) >= (split.sleeper else 0)
}
