// The JSON file in which a manager writes a roster.
import json { Json }
import time
import ./cover { Skills }
import ./names { Name }
import ./rest { Period, Rules }
import ./roster { Roster, Shift }

// These allow a year at three shifts a day, and keep every reply within one datagram.
const max_shifts = 1_200
const max_nurses = 200

type Names = List<Name> where it.size <= 40, "may have at most 40 names"

data ShiftEntry {
  name: Name,
  start: time.Timestamp,
  end: time.Timestamp,
  night: Bool,
  roles: Names,
  staff: Names,
}

data Document is Json {
  revision: Size,
  rules: Rules,
  nurses: Map<Name, Names>,
  shifts: List<ShiftEntry>,
}

// A roster, and the revision that its author began from.
pub data Draft { revision: Size, roster: Roster }

pub data Invalid { reason: Text }

pub fn decode(bytes: [u8]) -> Draft fails Invalid {
  document = json.decode_strict<Document>(bytes) catch e {
    fail Invalid { reason: "{e.path} {e.reason}".trim() }
  }

  if document.nurses.size > max_nurses or document.shifts.size > max_shifts {
    fail Invalid { reason: "a roster may have {max_nurses} nurses and {max_shifts} shifts at most" }
  }

  var nurses = Skills(), shifts = List<Shift>()
  for nurse, skills in document.nurses { nurses[nurse] = skills }
  for entry in document.shifts {
    invariant shifts.all_distinct(shift => shift.period.shift)
    invariant every shift in shifts { shift.staff.all(nurse => nurses.has(nurse)) }

    shifts.push(new_shift(entry, nurses, shifts))
  }

  shifts.sort_by(shift => shift.period.start)
  Draft { revision: document.revision, roster: Roster(document.rules, nurses, shifts) }
}

fn new_shift(entry: ShiftEntry, nurses: Skills, earlier: [Shift]) -> Shift fails Invalid {
  ShiftEntry { name, roles, staff, .. } = entry
  start = entry.start.moment()
  end = entry.end.moment()
  if earlier.any(shift => shift.name() == name) {
    fail Invalid { reason: "two shifts are called {name}" }
  }

  if end <= start { fail Invalid { reason: "{name} must end after it starts" } }
  if Set.of(staff).size != staff.size { fail Invalid { reason: "{name} lists a nurse twice" } }
  if staff.first_where(nurse => not nurses.has(nurse)) is some(stranger) {
    fail Invalid { reason: "{name} lists {stranger}, who isn't one of the nurses" }
  }

  Shift { period: Period { shift: name, start, end, is_night: entry.night }, roles, staff }
}

pub fn encode(draft: Draft) -> Text {
  Draft { revision, roster } = draft
  var nurses = Map<Name, Names>()
  for nurse, skills in roster.nurses { nurses[nurse] = skills }

  shifts = roster.shifts.map(shift => ShiftEntry {
    name: shift.name(),
    start: time.Timestamp.of(shift.period.start),
    end: time.Timestamp.of(shift.period.end),
    night: shift.period.is_night,
    roles: shift.roles,
    staff: shift.staff,
  })

  json.pretty(json.encode(Document { revision, rules: roster.rules, nurses, shifts }))
}
