// The README's example ward and a smaller one, for the other tests.
import ./cover { Skills }
import ./names { Name }
import ./rest { Period, Rules }
import ./roster { Duty, Roster, Shift }
import ./roster_file
import ./state { State }
import ./swap { Exchange }

const ward_bytes: [u8] = embed "../ward.json"

pub fn ward_json() -> Text { ward_bytes.utf8_lossy() }

// The example, with this JSON as its limit on hours.
pub fn limited_ward_json(limit: Str) -> Text {
  ward_json().replace(`"min_rest_hours"`, `"max_hours_in_7_days": ` + limit + `, "min_rest_hours"`)
}

pub fn ward() -> Roster {
  draft = roster_file.decode(ward_bytes) catch _ { panic("the example is valid") }
  draft.roster
}

// The example, with other staff on some of its shifts.
pub fn ward_with(changes: [(Name, List<Name>)]) -> Roster {
  roster = ward()
  var shifts = copy roster.shifts
  for (name, staff) in changes {
    edit shift = shifts.first_where(each => each.name() == name) else panic("no such shift")
    shift.staff = staff
  }

  Roster(roster.rules, roster.nurses, shifts)
}

// A state that has just this roster, as revision 1.
pub fn published(roster: Roster = ward()) -> State {
  var state = State.new()
  expect state.publish(0, roster, Moment.epoch()) == :published([])
  state
}

// Makes an exchange from words such as "ann mon-early cat thu-early", or a gift from three words.
pub fn exchange_of(text: Str) -> Exchange {
  words = text.words().map(word => Name.of(word) else panic("not a name"))
  if words[..] is [nurse, shift, taker] {
    return Exchange { duties: [Duty { nurse, shift }], taker }
  }

  Exchange { duties: words.chunks(2).map(pair => Duty { nurse: pair[0], shift: pair[1] }) }
}

// The small ward's times are in hours from this moment.
pub const morning = Moment.from_seconds(2_000_000_000)

pub fn day_shift(name: Name, start: Int, end: Int, staff: [Name]) -> Shift {
  period = Period {
    shift: name,
    start: morning + start * 1h,
    end: morning + end * 1h,
    is_night: false,
  }

  Shift { period, roles: ["rn"], staff }
}

pub fn night_shift(name: Name, start: Int, end: Int, staff: [Name]) -> Shift {
  shift = day_shift(name, start, end, staff)
  Shift { ..shift, period: Period { ..shift.period, is_night: true } }
}

pub const last_night = night_shift("last-night", -11, -1, ["ann"])

pub const coming_days: List<Shift> = [
  day_shift("today", 1, 9, ["bob"]),
  day_shift("later", 100, 108, ["ann"]),
]

pub const usual_rules = Rules {
  min_rest_hours: 11,
  max_nights_in_a_row: 4,
  rest_after_nights_hours: 46,
}

pub const limited_rules = Rules { ..usual_rules, max_hours_in_7_days: 20 }

// A ward of whoever is on these shifts.
pub fn small_ward(shifts: [Shift], rules: Rules = usual_rules) -> Roster {
  var nurses = Skills()
  for nurse in shifts.flat_map(shift => shift.staff) { nurses[nurse] = ["rn"] }
  Roster(rules, nurses, shifts.sorted_by(shift => shift.period.start))
}
