test "a mistaken request is told which nurse or shift is wrong" {
  duty = Duty { nurse: "ann", shift: "tue" }
  expect explain(:not_working(duty)) == "not-working: ann isn't on tue"
  expect explain(:already_working(duty)) == "already-working: ann is already on tue"
}

test "a breach names the nurse, the shifts and the rule" {
  duty = Duty { nurse: "ann", shift: "tue" }
  expect explain(:rest(duty, :overlap("mon"))) == "overlap: ann would be on tue and mon at once"
  expect explain(:rest(duty, :short_rest("mon", 11h - 1s, 11)))
    == "rest: ann would have 10h59m between tue and mon, and needs 11h"
  expect explain(:rest(duty, :short_recovery("mon", 24h, 46)))
    == "recovery: ann would have 24h between tue and mon, and needs 46h after a night"
  expect explain(:rest(duty, :too_many_nights(3)))
    == "nights: tue would put ann over the limit of 3 in a row"
}

test "a shortage names the roles, and who could fill them" {
  expect explain(:skills("mon", Shortage { roles: ["iv"], nurses: [] }))
    == "skills: mon needs iv, and nobody on it would be qualified"
  expect explain(:skills("mon", Shortage { roles: ["charge", "iv", "iv"], nurses: ["ann", "bob"] }))
    == "skills: mon needs charge + iv + iv, and only ann, bob would be qualified"
}

test "the hours in a week are rounded up to a minute" {
  duty = Duty { nurse: "ann", shift: "tue" }
  (worked, text) = each((21h, "21h"), (20h + 1us, "20h01m"), (21h - 59s, "21h"), (1470m, "24h30m"))
  expect explain(:rest(duty, :too_many_hours(worked.micros(), 20)))
    == "hours: ann would work {text} in 7 days with tue, and may work 20h"
}
