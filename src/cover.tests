fn ward() -> Skills {
  var skills = Skills()
  skills["ann"] = ["charge", "iv"]
  skills["bob"] = ["charge"]
  skills["cat"] = ["general"]
  skills
}

test "a nurse with two skills takes the role that nobody else can" {
  expect fill_roles(["charge", "iv"], ["ann", "bob"], ward()) == :filled(["bob", "ann"])
}

test "one nurse can't fill two roles, and the shortage names just the roles that compete" {
  expect fill_roles(["general", "charge", "iv"], ["ann", "cat"], ward())
    == :short(Shortage { roles: ["charge", "iv"], nurses: ["ann"] })
}

test "a role that's listed twice needs two nurses" {
  expect fill_roles(["charge", "charge"], ["ann", "bob"], ward()) is :filled(_)
  expect fill_roles(["charge", "charge"], ["ann", "cat"], ward()) is :short(_)
}

test "a shift may have no roles or no staff" {
  expect fill_roles([], ["ann"], ward()) == :filled([])
  expect fill_roles(["iv"], [], ward()) == :short(Shortage { roles: ["iv"], nurses: [] })
}

// Tries every nurse in every role.
fn can_be_filled(roles: [Name], staff: [Name], skills: Skills) -> Bool {
  role = roles.first() else return true
  staff.any(nurse => {
    skills[nurse].has(role)
      and can_be_filled(roles[1..], staff.filter(other => other != nurse), skills)
  })
}

test "for every way to give four nurses three skills, a shortage is reported only if it's real" {
  staff: List<Name> = ["ann", "bob", "cat", "dev"]
  kinds: List<Name> = ["a", "b", "c"]
  roles: List<Name> = ["b", "a", "c", each<Name>("a", "c")]
  for pattern in 0..1 << 12 {
    var skills = Skills()
    for i, nurse in staff {
      skills[nurse] = []
      for j, kind in kinds {
        if ((pattern >> (3 * i + j)) & 1) == 1 { skills[nurse].push(kind) }
      }
    }

    cover = fill_roles(roles, staff, skills)
    expect (cover is :filled(_)) == can_be_filled(roles, staff, skills)
    if cover is :short(found) {
      expect found.nurses.size < found.roles.size
      expect found.nurses == staff.filter(nurse => found.roles.any(role => skills[nurse].has(role)))
    }
  }
}
