import ./fixtures { exchange_of, published, ward, ward_with }
import ./roster { Roster, Shift }

test "a reply gives the revision in its verdict" {
  gift = exchange_of("ann mon-early cat")
  expect verdict(:allowed(7, ward()), gift) == "ALLOWED 7\nmove mon-early from ann to cat"
  expect verdict(:refused(7, [:started("mon-early")]), gift)
    == "REFUSED 7\nobstacle started: mon-early has already started"
}

test "a shift's staff are listed with their roles" {
  expect staff(published(), "tue-late").lines() == [
    "OK 1",
    "shift tue-late 2035-01-02T14:00:00Z 2035-01-02T22:00:00Z day",
    "nurse bob as iv",
    "nurse dev as charge",
    "nurse gus",
  ]
}

test "a shift that was published short says so, and gives nobody a role" {
  roster = ward_with([("mon-early", ["ann"])])
  expect staff(published(roster), "mon-early").lines()[2..] == [
    "nurse ann",
    "obstacle skills: mon-early needs charge + iv, and only ann would be qualified",
  ]
}

test "a nurse's coming shifts are listed in pages" {
  nights = List.filled_by(14, day => {
    start = Moment.epoch() + day * 24h
    period = Period { shift: "s{day}", start, end: start + 8h, is_night: true }
    Shift { period, roles: [], staff: ["ann"] }
  })

  state = published(Roster(ward().rules, ward().nurses, nights))

  page = shifts(state, "ann", none, Moment.epoch())
  expect page.starts_with("OK 1\nshift s1 ") and page.ends_with("\nmore s13")
  expect page.lines().size == 14
  expect shifts(state, "ann", "s13", Moment.epoch())
    == "OK 1\nshift s13 1970-01-14T00:00:00Z 1970-01-14T08:00:00Z night"
}

test "a question about an unknown name is refused" {
  state = published()
  expect staff(state, "xmas") == "BAD unknown: there's no shift called xmas"
  expect shifts(state, "ann", "xmas", Moment.epoch()) == "BAD unknown: there's no shift called xmas"
  expect shifts(state, "zed", none, Moment.epoch()) == "BAD unknown: there's no nurse called zed"
}
