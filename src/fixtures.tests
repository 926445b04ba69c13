// The README's example ward, for the other tests.
import ./names { Name }
import ./roster { Duty, Roster }
import ./roster_file
import ./swap { Exchange }

const ward_bytes: [u8] = embed "../ward.json"

pub fn ward_json() -> Text { ward_bytes.utf8_lossy() }

pub fn ward() -> Roster {
  draft = roster_file.decode(ward_bytes) catch _ { panic("the example is valid") }
  draft.roster
}

// The example, with other staff on some of its shifts.
pub fn ward_with(changes: [(Name, List<Name>)]) -> Roster {
  roster = ward()
  var shifts = copy roster.shifts
  for (name, staff) in changes {
    edit shift = shifts.first_where(each => each.name() == name) else panic("no such shift")
    shift.staff = staff
  }

  Roster(roster.rules, roster.nurses, shifts)
}

// Makes an exchange from words such as "ann mon-early cat thu-early".
pub fn exchange_of(text: Str) -> Exchange {
  words = text.words().map(word => Name.of(word) else panic("not a name"))
  Exchange { duties: words.chunks(2).map(pair => Duty { nurse: pair[0], shift: pair[1] }) }
}
