// What's saved, and the rules that every change to it keeps. Only this module can change it, by
// `publish` or `submit`.
part state/publishing, state/requests

import server/saved_state
import server/store
import ./loss { Loss, SwapHistory }
import ./names { Name }
import ./rest { Rules }
import ./ring { Noes, Ring }
import ./roster { Duty, Obstacle, Roster }
import ./swap { Exchange, Warning }

// Revision 0 has nobody on it, and is only a form for the first roster.
const blank_roster = Roster(
  rules: Rules { min_rest_hours: 11, max_nights_in_a_row: 4, rest_after_nights_hours: 46 },
  nurses: Map(),
  shifts: [],
)

pub type State {
  pub readonly revision: Size = 0,
  pub readonly roster: Roster = blank_roster,

  // Every approved exchange, by the revision that it was made at. A publish leaves a gap.
  approvals: store.Table<Int, Exchange> = store.Table(),

  // The revision that each approval's request named, under the same key. Approvals from before this
  // table have no row, and named the revision that they were made at.
  named_revisions: store.Table<Int, Size> = store.Table(),

  // The revision and handovers of each swap or gift that was refused or stale.
  noes: store.Table<(Int, Ring), ()> = store.Table(),
}

pub State is store.Tables

pub const database = saved_state.Database<State>.new()

pub fn State.new() -> State { State {} }

pub State is saved_state.Stored {
  fn rules(before: State, after: State, edit tx: saved_state.Tx) {
    is_unchanged = after.revision == before.revision and after.roster == before.roster
    kept_revisions = tx.keeps_rule(
      "each change to the roster takes the next revision",
      is_unchanged or after.revision == before.revision + 1,
    )
    proved require kept_revisions

    approvals_are_kept = after.approvals.all_old_rows(before.approvals, _ => false)
      and after.named_revisions.all_old_rows(before.named_revisions, _ => false)
    kept_approvals = tx.keeps_rule("an approval is never changed or removed", approvals_are_kept)
    proved require kept_approvals

    kept_noes =
      tx.keeps_rule("a no is never removed", after.noes.all_old_rows(before.noes, _ => false))
    proved require kept_noes

    // Whatever happens later, a copy of an approved request is known for a repeat.
    proved require tx.skips_proof or every proposal: Proposal {
      if before.has_made(proposal) { after.has_made(proposal) }
    }

    // What will never be made stays so.
    proved require tx.skips_proof or every proposal: Proposal {
      if before.is_valid() and before.will_never_make(proposal) { after.will_never_make(proposal) }
    }

    // A revision that a publish has closed stays closed.
    proved require tx.skips_proof or every revision in 0..=before.revision {
      if after.is_open(revision) { before.is_open(revision) }
    }

    proved require tx.skips_proof or if before.is_valid() { after.is_valid() }

    // A repeat is answered from its approval, so each has to be the record of a swap that was made.
    proved require tx.skips_proof or every revision: Int {
      if before.approvals.row(revision) is none and after.approvals.row(revision) is some(made) {
        revision == before.revision
          and after.revision == revision + 1
          and swap.is_exchanged(before.roster, after.roster, made)
          and swap.is_safe_change(before.roster, after.roster)
          and before.is_open(after.named_revisions.row(revision) else revision)
      }
    }
  }
}

// No approval is ahead of the roster, where it would hide the gap that a publish leaves.
spec fn State.is_valid(self) -> Bool {
  every at: Int {
    if at >= @revision { @approvals.row(at) is none }
  }
}

pub proof fn new_state_is_valid() { claim State.new().is_valid() }
