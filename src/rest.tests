const rules = Rules { min_rest_hours: 11, max_nights_in_a_row: 3, rest_after_nights_hours: 46 }

fn period(shift: Name, start: Duration, length: Duration, is_night: Bool = false) -> Period {
  Period { shift, start: Moment.epoch() + start, end: Moment.epoch() + start + length, is_night }
}

fn night(day: Int) -> Period { period("night", day * 24h + 20h, 12h, is_night: true) }

fn nights(days: [Int]) -> List<Period> { days.map(day => night(day)) }

test "exactly the minimum rest is enough, on either side of a shift" {
  others = [period("early", 0h, 8h)]
  expect rules.breach(period("new", each(19h, -19h), 8h), others) is none
  expect rules.breach(period("new", each(19h - 1m, 1m - 19h), 8h), others)
    == :short_rest("early", 11h - 1m, 11)
}

test "shifts may not overlap, even if no rest is required" {
  lax = Rules { ..rules, min_rest_hours: 0 }
  others = [period("early", 0h, 8h)]
  expect lax.breach(period("new", 8h, 2h), others) is none
  expect lax.breach(period("new", each(-1h, 0h, 3h, 7h), 2h), others) == :overlap("early")
}

test "a day shift needs the longer rest after a night, whichever of them is new" {
  expect rules.breach(period("day", 32h + 46h, 8h), nights([0])) is none

  too_soon = period("day", 32h + 45h, 8h)
  expect rules.breach(too_soon, nights([0])) == :short_recovery("night", 45h, 46)
  expect rules.breach(night(0), [too_soon]) == :short_recovery("day", 45h, 46)
}

test "a night needs only the usual rest after a day shift" {
  expect rules.breach(night(0), [period("day", 1h, 8h)]) is none
}

test "a night may not make a run too long, at either end or by joining two" {
  expect rules.breach(night(0), []) is none
  expect rules.breach(night(each(0, 3)), nights([1, 2])) is none
  expect rules.breach(night(each(0, 4)), nights([3, 1, 2])) == :too_many_nights(3)
  expect rules.breach(night(2), nights([0, 1, 3])) == :too_many_nights(3)
}

test "only a full recovery ends a run" {
  expect rules.breach(night(4), nights([0, 1, 2])) == :too_many_nights(3)
  expect rules.breach(night(5), nights([0, 1, 2])) is none
  expect Rules { ..rules, rest_after_nights_hours: 36 }.breach(night(4), nights([0, 1, 2])) is none
}

test "a breach among the other shifts isn't held against a new one" {
  expect rules.breach(night(20), nights([0, 1, 2, 3, 4, 4])) is none
}

// With these rules, two nights off end a run.
test "every pattern of eleven nights is judged as it would be on a calendar" {
  for pattern in 0..1 << 11 {
    var calendar = "", others = List<Period>()
    for day in 0..11 {
      is_worked = day != 5 and ((pattern >> day) & 1) == 1
      calendar.add(if day == 5 { "*" } else if is_worked { "n" } else { "-" })
      if is_worked { others.push(night(day)) }
    }

    is_too_long = calendar.split_text("--").any(run => run.has('*') and run.count("n") >= 3)
    expect (rules.breach(night(5), others) is not none) == is_too_long
  }
}

const limited = Rules { ..rules, max_hours_in_7_days: 20 }

fn over_limit(worked: Duration) -> Breach { :too_many_hours(worked.micros(), 20) }

test "exactly the limit on hours is fine, and without a limit so is anything" {
  others = [period("old", 0h, 12h)]
  expect limited.breach(period("new", 48h, 8h), others) is none
  expect limited.breach(period("new", 48h, 8h + 1us), others) == over_limit(20h + 1us)
  expect limited.breach(period("new", 0h, 200h), []) == over_limit(200h)
  expect rules.breach(period("new", 48h, 200h), others) is none
}

test "a week holds the whole of each shift that starts less than 168 hours after its first" {
  others = [period("old", 0h, 12h)]
  expect limited.breach(period("new", each(168h, -168h), 12h), others) is none
  expect limited.breach(period("new", each(168h - 1us, 1us - 168h), 12h), others) == over_limit(24h)
}

test "the heaviest week that holds a shift is reported, and no other week counts" {
  others = [
    period("c", 100h, 11h),
    period("a", -100h, 9h),
    period("d", 200h, 40h),
    period("b", 30h, 5h),
  ]
  expect limited.breach(period("new", 0h, 8h), others) == over_limit(24h)
  expect limited.breach(period("new", 0h, 4h), others) is none
}

test "the limit on hours is reported only if no other rule is broken" {
  expect limited.breach(period("new", 20h, 12h), [period("old", 0h, 12h)])
    == :short_rest("old", 8h, 11)
  expect limited.breach(night(3), nights([0, 1, 2])) == :too_many_nights(3)
}

test "a week's total is exact, even for shifts that last thousands of years" {
  ages = 7_000 * 365 * 24h
  others = List.filled(1_199, period("long", 48h, ages))
  expect limited.breach(period("new", 0h, 1h), others)
    == :too_many_hours(i128(ages.micros()) * 1_199 + 1h.micros(), 20)
}
