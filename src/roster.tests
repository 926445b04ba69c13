import ./fixtures { ward }

test "the example ward breaks no rule" { expect ward().all_obstacles() == [] }

test "a roster's own breaches and shortages are found" {
  var roster = ward()
  roster.shifts[2].staff = ["bob"]
  expect roster.all_obstacles() == [
    :rest(Duty { nurse: "bob", shift: "tue-late" }, :short_rest("wed-early", 9h, 11)),
    :rest(Duty { nurse: "bob", shift: "wed-early" }, :short_rest("tue-late", 9h, 11)),
    :skills("wed-early", Shortage { roles: ["charge"], nurses: [] }),
  ]
}
