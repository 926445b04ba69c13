// Puts an obstacle, a warning or a lost duty into words.
import ./cover { Shortage }
import ./loss { Loss }
import ./names { Name }
import ./rest { Breach }
import ./roster { Duty, Obstacle }
import ./swap { Warning }
import ./week { Micros }

// Returns one word for a program to act on, and then a sentence for the nurse.
pub fn explain(obstacle: Obstacle) -> Text {
  match obstacle {
    :unknown_nurse(nurse) => "unknown: there's no nurse called {nurse}"
    :unknown_shift(shift) => "unknown: there's no shift called {shift}"
    :started(shift) => "started: {shift} has already started"
    :not_working(duty) => "not-working: {duty.nurse} isn't on {duty.shift}"
    :already_working(duty) => "already-working: {duty.nurse} is already on {duty.shift}"
    :rest(duty, breach) => explain_breach(duty, breach)
    :skills(shift, shortage) => explain_shortage(shift, shortage)
  }
}

fn explain_breach(duty: Duty, breach: Breach) -> Text {
  Duty { nurse, shift } = duty
  match breach {
    :overlap(other) => "overlap: {nurse} would be on {shift} and {other} at once"
    :short_rest(other, gap, needed) =>
      "rest: {nurse} would have {hours(gap)} between {shift} and {other}, and needs {needed}h"
    :short_recovery(other, gap, needed) =>
      "recovery: {nurse} would have {hours(gap)} between {shift} and {other},"
        + " and needs {needed}h after a night"
    :too_many_nights(allowed) =>
      "nights: {shift} would put {nurse} over the limit of {allowed} in a row"
    :too_many_hours(worked, allowed) =>
      "hours: {nurse} would work {hours_worked(worked)} in 7 days with {shift},"
        + " and may work {allowed}h"
  }
}

fn explain_shortage(shift: Name, shortage: Shortage) -> Text {
  who = if shortage.nurses.is_empty() {
    "nobody on it"
  } else {
    "only {shortage.nurses.join(", ")}"
  }

  "skills: {shift} needs {shortage.roles.join(" + ")}, and {who} would be qualified"
}

pub fn explain_warning(warning: Warning) -> Text {
  match warning {
    :on_again(duty, revision) => "{duty.nurse} is on {duty.shift} again at revision {revision}"
    :no_longer_on(duty, revision) =>
      "{duty.nurse} is no longer on {duty.shift} at revision {revision}"
  }
}

pub fn explain_loss(loss: Loss) -> Text {
  Loss { nurse, period, kind } = loss
  match kind {
    :was_given(revision) => "loses swap: {nurse} was given {period.shift} at revision {revision}"
    :gave_away(revision) => "loses swap: {nurse} gave away {period.shift} at revision {revision}"
    :worked => "loses rest: {nurse} worked {period.shift}"
  }
}

// Rounds down, so that a gap that's too short never looks long enough.
fn hours(gap: Duration) -> Text { hours_and_minutes(gap / 1m) }

// Rounds up, so that a week that's too heavy never looks light enough.
fn hours_worked(worked: Micros) -> Text {
  minute = 1m.micros()
  hours_and_minutes(Int((worked + minute - 1) / minute))
}

fn hours_and_minutes(minutes: Int) -> Text {
  if minutes % 60 == 0 { "{minutes / 60}h" } else { "{minutes / 60}h{(minutes % 60).zero_pad(2)}m" }
}
