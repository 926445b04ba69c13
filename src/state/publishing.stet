// Replaces the roster, and says what that promises to the nurses who have swapped.
part of state

// The approved swap that led to this revision handed the nurse a shift of this name.
spec fn State.was_given(self, duty: Duty, revision: Int) -> Bool {
  0 < revision <= @revision
    and @approvals.row(revision - 1) is some(made)
    and any at, given in made.duties {
      given.shift == duty.shift and made.next(at).nurse == duty.nurse
    }
}

// In the next roster, each nurse still has every coming shift that a swap gave them.
spec fn State.keeps_takers_on(self, next: Roster, now: Moment) -> Bool {
  every shift in @roster.shifts {
    every nurse in shift.staff {
      every revision: Int {
        if now < shift.period.start and @was_given(Duty { nurse, shift: shift.name() }, revision) {
          loss.lists_duty(next, nurse, shift.period)
        }
      }
    }
  }
}

// The approved swap that led to this revision took a shift of this name from the nurse.
spec fn State.gave_away(self, duty: Duty, revision: Int) -> Bool {
  0 < revision <= @revision and @approvals.row(revision - 1) is some(made) and made.duties.has(duty)
}

// The next roster puts no nurse back on a coming shift that they gave away.
spec fn State.keeps_givers_off(self, next: Roster, now: Moment) -> Bool {
  every shift in @roster.shifts {
    every nurse: Name {
      every revision: Int {
        if now < shift.period.start and @gave_away(Duty { nurse, shift: shift.name() }, revision) {
          shift.staff.has(nurse) or not loss.lists_duty(next, nurse, shift.period)
        }
      }
    }
  }
}

// The history has every handover up to the last revision.
spec fn State.is_recorded_in(self, history: SwapHistory, last: Int) -> Bool {
  every duty: Duty {
    every revision: Int {
      if revision <= last {
        (history.was_given.has(duty) or not @was_given(duty, revision))
          and (history.gave_away.has(duty) or not @gave_away(duty, revision))
      }
    }
  }
}

fn State.swap_history(self) -> SwapHistory {
  claim @is_recorded_in(result, @revision)

  var history = SwapHistory { was_given: Map(), gave_away: Map() }
  for revision in 0..@revision {
    handovers = @approvals.read(revision, made => made.handovers()) else continue
    for at, handover in handovers {
      invariant @is_recorded_in(history, revision)
      invariant every done in handovers[..at] {
        history.was_given.has(done.taken) and history.gave_away.has(done.given)
      }

      history.was_given[handover.taken] = revision + 1
      history.gave_away[handover.given] = revision + 1
    }
  }

  history
}

pub type Publication = published(List<Loss>) | refused(List<Loss>) | stale

// Replaces the roster, if it's still at the revision that the new one's author saw. A roster that
// loses a duty is refused, unless it's to be published anyway.
pub fn State.publish(
  edit self,
  revision: Size,
  roster: Roster,
  now: Moment,
  anyway: Bool = false,
) -> Publication {
  claim (result is :stale) == (revision != old @revision)
  claim if result is :published(_) {
    @revision == revision + 1
      and identical(@roster, roster)
      and identical(@approvals, old @approvals)
      and identical(@named_revisions, old @named_revisions)
      and identical(@noes, old @noes)
  } else {
    identical(self, old self)
  }

  // A request may name the revision that a publish gives, and none before it.
  claim if result is :published(_) and (old self).is_valid() {
    every named: Int { @is_open(named) == (named == @revision) }
  }

  claim if result is :refused(losses) { not anyway and not losses.is_empty() }
  claim if result is :published(losses) { anyway or losses.is_empty() }
  claim if result is :published(losses) and losses.is_empty() {
    (old self).keeps_takers_on(@roster, now) and (old self).keeps_givers_off(@roster, now)
  }

  claim if result is :published(losses) and losses.is_empty() {
    every nurse: Name {
      loss.lets_no_swap_through(old @roster, @roster, nurse, now)
        and loss.drops_no_recent_duty(old @roster, @roster, nurse, now)
    }
  }

  // An unedited roster loses nothing, so it's never refused.
  claim if revision == old @revision and roster == old @roster { result == :published([]) }

  if revision != @revision { return :stale }
  losses = loss.find(@roster, roster, @swap_history(), now)
  if not losses.is_empty() and not anyway { return :refused(losses) }
  @roster = roster
  @revision += 1
  :published(losses)
}
