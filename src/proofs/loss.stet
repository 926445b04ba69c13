// Dropping only shifts that aren't recent lets no swap through.
part of loss

// No night from before `start` is in a run with a later one, or still needs the least rest.
spec fn are_over(rules: Rules, periods: [Period], start: Moment, now: Moment) -> Bool {
  every period in periods {
    if period.is_night and period.start < start {
      start - period.end >= rules.rest_after_nights_hours * 1h
        and now - period.end >= rules.min_rest_hours * 1h
    }
  }
}

proof fn old_drops_are_harmless(
  rules: Rules,
  worked: [Period],
  kept: [Period],
  start: Moment,
  now: Moment,
) {
  require start <= now, are_over(rules, worked + kept, start, now)
  require every period in dropped(worked, kept, now) {
    not adds_to_coming_weeks(rules, period, now)
      and if period.is_night { period.start < start } else { not is_fresh(rules, period, now) }
  }

  claim is_harmless(rules, worked, kept, now)

  prove every taken: Period {
    every others: List<Period> {
      if now < taken.start
          and others.all(other => now < other.start or kept.has(other))
          and rules.is_rested(taken, others) {
        rules.is_rested(taken, others + dropped(worked, kept, now))
      }
    }
  } by {
    rest.past_is_irrelevant(rules, taken, others, dropped(worked, kept, now), start)
  }
}

// Someone who isn't one of the current roster's nurses has no shifts in it to drop.
proof fn stranger_loses_nothing(current: Roster, next: Roster, nurse: Name, now: Moment) {
  require not current.nurses.has(nurse)
  claim lets_no_swap_through(current, next, nurse, now)
    and drops_no_recent_duty(current, next, nurse, now)
}
