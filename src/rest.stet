// The rest rules, which say whether one nurse may work a shift, given the others that they work.
import json { Json }
import ./names { Name }
import ./week { Micros }

// When a shift is worked.
pub data Period { shift: Name, start: Moment, end: Moment, is_night: Bool } where start < end

pub type Hours = Int where 0 <= it <= 744

// With less than a day, nights on consecutive dates might not count as a run.
pub type RecoveryHours = Int where 24 <= it <= 744

pub type Nights = Int where 1 <= it <= 31

pub type WeeklyHours = Int where 1 <= it <= 168

pub data Rules {
  min_rest_hours: Hours,  // between any two shifts
  max_nights_in_a_row: Nights,
  rest_after_nights_hours: RecoveryHours,  // ends a run of nights, and is due before a day shift
  max_hours_in_7_days: WeeklyHours? = none,
}

// So that a null can't quietly turn the limit on hours off.
pub Rules is Json { null_is_none = false }

// Each name is that of another shift that the nurse works.
pub type Breach =
  | overlap(other: Name)
  | short_rest(other: Name, gap: Duration, needed: Hours)
  | short_recovery(other: Name, gap: Duration, needed: Hours)
  | too_many_nights(allowed: Nights)
  | too_many_hours(worked: Micros, allowed: WeeklyHours)

// ## What the rules mean

pub spec fn Rules.may_follow(self, earlier: Period, later: Period) -> Bool {
  later.start - earlier.end >= @min_rest_hours * 1h
    and if earlier.is_night and not later.is_night {
      later.start - earlier.end >= @rest_after_nights_hours * 1h
    }
}

spec fn Run.spans(self, period: Period) -> Bool { @start <= period.start and period.end <= @end }

spec fn Run.nights_among(self, periods: [Period]) -> Int {
  periods.count(period => period.is_night and @spans(period))
}

// Whether this stretch of time has few enough nights in it, and a full recovery on each side.
pub spec fn Rules.is_short_run(self, run: Run, night: Period, others: [Period]) -> Bool {
  run.spans(night)
    and 1 + run.nights_among(others) <= @max_nights_in_a_row
    and every other in others {
      if other.is_night and not run.spans(other) {
        run.start - other.end >= @rest_after_nights_hours * 1h
          or other.start - run.end >= @rest_after_nights_hours * 1h
      }
    }
}

// Every rule but the limit on hours.
spec fn Rules.is_well_spaced(self, period: Period, others: [Period]) -> Bool {
  every other in others { @may_follow(other, period) or @may_follow(period, other) }
    and if period.is_night {
      any run: Run { @is_short_run(run, period, others) }
    }
}

spec fn Rules.is_within_hours(self, period: Period, others: [Period]) -> Bool {
  if @max_hours_in_7_days is some(limit) { week.are_within((limit * 1h).micros(), period, others) }
}

pub spec fn Rules.is_rested(self, period: Period, others: [Period]) -> Bool {
  @is_well_spaced(period, others) and @is_within_hours(period, others)
}

// All that the breach says is so: the other shift, the gap, and the rule that it falls short of.
pub spec fn Rules.is_broken_by(self, breach: Breach, period: Period, others: [Period]) -> Bool {
  if breach is :too_many_nights(allowed) {
    allowed == @max_nights_in_a_row
      and period.is_night
      and every run: Run { not @is_short_run(run, period, others) }
  } else if breach is :too_many_hours(worked, allowed) {
    allowed == @max_hours_in_7_days
      and worked > (allowed * 1h).micros()
      and week.is_heaviest(worked, period, others)
      and @is_well_spaced(period, others)
  } else {
    any other in others { @is_too_close(breach, period, other) }
  }
}

spec fn Rules.is_too_close(self, breach: Breach, period: Period, other: Period) -> Bool {
  (earlier, later) = if period.start < other.start { (period, other) } else { (other, period) }
  match breach {
    :overlap(name) => name == other.shift and other.start < period.end and period.start < other.end
    :short_rest(name, gap, needed) => name == other.shift
      and needed == @min_rest_hours
      and gap == later.start - earlier.end
      and 0s <= gap < needed * 1h
    :short_recovery(name, gap, needed) => name == other.shift
      and needed == @rest_after_nights_hours
      and earlier.is_night
      and not later.is_night
      and gap == later.start - earlier.end
      and 0s <= gap < needed * 1h
    :too_many_nights(_) | :too_many_hours(_, _) => false
  }
}

// ## Checking them

// Returns a rule that a nurse would break by working `period` as well as `others`, which may be in
// any order. A breach that's only among the others doesn't count.
pub fn Rules.breach(self, period: Period, others: [Period]) -> Breach? {
  claim (result is none) == @is_rested(period, others)
  claim if result is some(breach) { @is_broken_by(breach, period, others) }

  // Whatever the rules are, nobody has to be on two shifts at once.
  claim if result is none {
    every other in others { other.end <= period.start or period.end <= other.start }
  }

  for other in others {
    if @gap_breach(period, other) is some(breach) { return breach }
  }

  if period.is_night and @short_run(period, others) is none {
    return :too_many_nights(@max_nights_in_a_row)
  }

  limit = try @max_hours_in_7_days
  worked = week.heaviest(period, others)
  if worked > (limit * 1h).micros() { :too_many_hours(worked, limit) } else { none }
}

fn Rules.gap_breach(self, period: Period, other: Period) -> Breach? {
  claim (result is none) == (@may_follow(other, period) or @may_follow(period, other))
  claim if result is some(breach) { @is_too_close(breach, period, other) }

  is_first = period.start < other.start
  gap = if is_first { other.start - period.end } else { period.start - other.end }
  is_night_then_day = period.is_night != other.is_night and period.is_night == is_first
  if gap < 0s {
    :overlap(other.shift)
  } else if is_night_then_day and gap < @rest_after_nights_hours * 1h {
    :short_recovery(other.shift, gap, @rest_after_nights_hours)
  } else if gap < @min_rest_hours * 1h {
    :short_rest(other.shift, gap, @min_rest_hours)
  } else {
    none
  }
}

// From the start of a run's first night to the end of its last.
pub data Run { start: Moment, end: Moment }

fn Run.contains(self, period: Period) -> Bool { @start <= period.start and period.end <= @end }

// Returns the run that `night` is part of, or none if it has too many nights.
fn Rules.short_run(self, night: Period, others: [Period]) -> Run? {
  claim if result is some(run) { @is_short_run(run, night, others) }
  claim if result is none {
    every short: Run { not @is_short_run(short, night, others) }
  }

  recovery = @rest_after_nights_hours * 1h
  var run = Run { start: night.start, end: night.end }

  // Each turn takes in at least one more night, so a run that outlasts the loop is too long.
  for turn in 0..@max_nights_in_a_row {
    invariant run.spans(night) and turn <= run.nights_among(others)
    invariant every short: Run {
      if @is_short_run(short, night, others) { short.start <= run.start and run.end <= short.end }
    }

    neighbor = others.first_where(other => {
      other.is_night
        and not run.contains(other)
        and run.start - other.end < recovery
        and other.start - run.end < recovery
    })

    next = neighbor else {
      nights = 1 + others.count(other => other.is_night and run.contains(other))
      return if nights <= @max_nights_in_a_row { run } else { none }
    }

    run = Run { start: min(run.start, next.start), end: max(run.end, next.end) }
  }

  none
}

proof fn wider_holds_more(narrow: Run, wide: Run, periods: [Period]) {
  about narrow.nights_among(periods), wide.nights_among(periods)

  require wide.start <= narrow.start and narrow.end <= wide.end

  claim narrow.nights_among(periods) <= wide.nights_among(periods)
  claim if periods.any(
    period => period.is_night and wide.spans(period) and not narrow.spans(period)
  ) {
    narrow.nights_among(periods) < wide.nights_among(periods)
  }
}

// Past periods make no difference to a later one, if the rest after each is over, every run of
// nights from before `start` has ended by then, and none adds to the hours of its weeks.
pub proof fn past_is_irrelevant(
  rules: Rules,
  period: Period,
  others: [Period],
  past: [Period],
  start: Moment,
) {
  spec recovery = rules.rest_after_nights_hours * 1h

  require rules.is_rested(period, others), start <= period.start
  require every other in others {
    if other.is_night and other.start < start { start - other.end >= recovery }
  }

  require every other in past {
    rules.may_follow(other, period) and if other.is_night { start - other.end >= recovery }
  }

  require if rules.max_hours_in_7_days is not none {
    every other in past { period.start - other.start >= week.length }
  }

  claim rules.is_rested(period, others + past)

  if rules.max_hours_in_7_days is some(limit) {
    week.past_adds_nothing((limit * 1h).micros(), period, others, past)
  }

  // The same run will do, once it's cut off at `start`.
  prove every run: Run {
    if rules.is_short_run(run, period, others) {
      rules.is_short_run(Run { start: max(run.start, start), end: run.end }, period, others + past)
    }
  }
}
