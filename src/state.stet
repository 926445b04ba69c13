// What's saved, and the only ways to change it.
import server/saved_state
import server/store
import ./rest { Rules }
import ./roster { Roster }

// Revision 0 has nobody on it, and is only a form for the first roster.
const blank_roster = Roster {
  rules: Rules { min_rest_hours: 11, max_nights_in_a_row: 4, rest_after_nights_hours: 46 },
  nurses: Map(),
  shifts: [],
}

pub type State { pub readonly revision: Size = 0, pub readonly roster: Roster = blank_roster }

pub State is store.Tables

pub const database = saved_state.Database<State>.new()

pub fn State.new() -> State { State {} }

pub State is saved_state.Stored {
  fn rules(before: State, after: State, edit tx: saved_state.Tx) {
    is_unchanged = after.revision == before.revision and after.roster == before.roster
    tx.guard_rule(
      "each change to the roster takes the next revision",
      is_unchanged or after.revision == before.revision + 1,
    )
  }
}

// Replaces the roster. Returns false if it has changed since the revision that its author saw, so
// that nobody undoes a swap without knowing of it.
pub fn State.publish(edit self, revision: Size, roster: Roster) -> Bool {
  claim result == (revision == old @revision)
  claim if result {
    @revision == revision + 1 and identical(@roster, roster)
  } else {
    identical(self, old self)
  }

  if revision != @revision { return false }
  @roster = roster
  @revision += 1
  true
}
