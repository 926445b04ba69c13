import random
import ./fixtures { ward, ward_with }
import ./model

test "the example ward breaks no rule" { expect ward().all_obstacles() == [] }

test "a roster's own breaches and shortages are found" {
  roster = ward_with([("wed-early", ["bob"])])
  expect roster.all_obstacles() == [
    :rest(Duty { nurse: "bob", shift: "tue-late" }, :short_rest("wed-early", 9h, 11)),
    :rest(Duty { nurse: "bob", shift: "wed-early" }, :short_rest("tue-late", 9h, 11)),
    :skills("wed-early", Shortage { roles: ["charge"], nurses: [] }),
  ]
}

test "on random wards, the warnings are for just the duties and shifts that the plain model faults" {
  is_odd = each(false, true)
  has_limit = each(false, true)
  var rng = random.new(2), tired_count = 0, short_count = 0, overworked_count = 0
  for _ in 0..300 {
    roster = model.random_ward(edit rng, is_odd, has_limit)
    var tired = List<Duty>(), short = List<Name>()
    for obstacle in roster.all_obstacles() {
      match obstacle {
        :rest(duty, breach) => {
          tired.push(duty)
          if breach is :too_many_hours(worked, _) {
            expect worked == model.heaviest_week(roster, duty).micros()
            overworked_count += 1
          }
        }
        :skills(shift, _) => short.push(shift)
        else => panic("a roster can only break the rest rules or be short of skills")
      }
    }

    expect tired.sorted_by(duty => duty.nurse)
      == model.all_duties(roster)
        .filter(duty => not model.is_rested(roster, duty))
        .sorted_by(duty => duty.nurse)
    expect short
      == roster.shifts
        .filter(shift => not model.can_fill(roster, shift.roles, shift.staff))
        .map(shift => shift.period.shift)
    tired_count += tired.size
    short_count += short.size
  }

  expect tired_count > 100 and short_count > 100
  if has_limit { expect overworked_count > 100 }
}

test "a roster isn't read back if it reuses a shift's name or lists a stranger" {
  saved = bytes.encode(ward())
  expect bytes.try_decode<Roster>(saved) == ward()
  expect bytes.try_decode<Roster>(saved.replace("wed-early", "mon-early")) is none

  (before, after) = saved.cut_bytes("gus")
  expect bytes.try_decode<Roster>(concat([before, "hal", after else []])) is none
}
