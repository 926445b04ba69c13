// Matches a shift's staff to its required roles. A role is named for the skill that it needs.
part proofs/cover

import ./names { Name }

// Each nurse's skills.
pub type Skills = Map<Name, List<Name>>

// There are more of these roles than of these nurses, and nobody else on the shift can fill one.
pub data Shortage { roles: List<Name>, nurses: List<Name> }

// A lineup has the nurse for each role, in the roles' order.
pub type Cover = filled(lineup: List<Name>) | short(Shortage)

// ## What it means to fill the roles

spec fn can_do(skills: Skills, nurse: Name, role: Name) -> Bool {
  skills.get(nurse) is some(held) and held.has(role)
}

pub spec fn is_lineup(lineup: [Name], roles: [Name], staff: [Name], skills: Skills) -> Bool {
  lineup.size == roles.size
    and lineup.all_distinct(nurse => nurse)
    and every role, nurse in lineup { staff.has(nurse) and can_do(skills, nurse, roles[role]) }
}

pub spec fn can_be_staffed(roles: [Name], staff: [Name], skills: Skills) -> Bool {
  any lineup: List<Name> { is_lineup(lineup, roles, staff, skills) }
}

// It names just the staff who could fill one of its roles, and they're too few.
pub spec fn Shortage.is_real(self, roles: [Name], staff: [Name], skills: Skills) -> Bool {
  @nurses.size < @roles.size
    and @roles.all(role => @roles.count_of(role) <= roles.count_of(role))
    and @nurses.all(nurse => staff.has(nurse))
    and every nurse in staff {
      @nurses.has(nurse) == @roles.any(role => can_do(skills, nurse, role))
    }
}

// ## Filling them

pub fn fill_roles(roles: [Name], staff: [Name], skills: Skills) -> Cover {
  proved require staff.all_distinct(nurse => nurse)
  claim if result is :filled(lineup) { is_lineup(lineup, roles, staff, skills) }
  claim (result is :filled(_)) == can_be_staffed(roles, staff, skills)
  claim if result is :short(found) { found.is_real(roles, staff, skills) }

  // Each nurse has room for one role. Both are positions in their lists.
  var role_of = List<Size?>.filled(staff.size, none)
  for role in 0..roles.size {
    invariant every each: Size { role_of.count_of(some(each)) == Int(each < role) }

    var asked = List.filled(staff.size, false)
    if not fill_role(role, roles, staff, skills, edit role_of, edit asked) {
      found = shortage(role, roles, staff, skills, role_of, asked)
      prove every lineup: List<Name> { not is_lineup(lineup, roles, staff, skills) } by {
        no_lineup_if_short(found, lineup, roles, staff, skills)
      }

      return :short(found)
    }
  }

  :filled(List.filled_by(roles.size, role => staff[holder_of(role, role_of)]))
}

fn holder_of(role: Int, role_of: [Size?]) -> Size {
  claim result < role_of.size and role_of[result] == role

  role_of.find_where(held => held == role) else panic("every role has been filled")
}

fn has_skill(skills: Skills, nurse: Name, skill: Name) -> Bool {
  skills.get(nurse) is some(held) and held.has(skill)
}

spec fn are_qualified(role_of: [Size?], roles: [Name], staff: [Name], skills: Skills) -> Bool {
  every nurse, held in role_of {
    if held is some(role) {
      role < roles.size and nurse < staff.size and can_do(skills, staff[nurse], roles[role])
    }
  }
}

spec fn are_all_asked(role: Name, asked: [Bool], staff: [Name], skills: Skills) -> Bool {
  asked.size == staff.size
    and every nurse, name in staff { asked[nurse] or not can_do(skills, name, role) }
}

// Finds a nurse for a role, moving others between roles if it has to (Kuhn's algorithm).
fn fill_role(
  role: Size,
  roles: [Name],
  staff: [Name],
  skills: Skills,
  edit role_of: [Size?],
  edit asked: [Bool],
) -> Bool {
  require role < roles.size and role_of.size == staff.size and asked.size == staff.size
  proved require are_qualified(role_of, roles, staff, skills)
  claim are_qualified(role_of, roles, staff, skills)
  claim if not result { role_of == old role_of }
  claim every nurse in 0..staff.size {
    if (old asked)[nurse] { asked[nurse] and role_of[nurse] == (old role_of)[nurse] }
  }

  // The nurses who hadn't been asked take on this role, and keep all of theirs between them.
  claim if result {
    any nurse in 0..staff.size { not (old asked)[nurse] and role_of[nurse] == role }
  }

  claim every nurse in 0..staff.size {
    if not (old asked)[nurse] and (old role_of)[nurse] is not none {
      any heir in 0..staff.size {
        not (old asked)[heir] and role_of[heir] == (old role_of)[nurse]
      }
    }
  }

  // A search that fails leaves nobody unasked who could fill the role, or free someone who could.
  claim if not result {
    are_all_asked(roles[role], asked, staff, skills) and every nurse in 0..staff.size {
      if asked[nurse] and not (old asked)[nurse] {
        role_of[nurse] is some(held) and are_all_asked(roles[held], asked, staff, skills)
      }
    }
  }

  // Every other role has as many holders as it had.
  claim if result {
    every each: Size {
      role_of.count_of(some(each)) == (old role_of).count_of(some(each)) + Int(each == role)
    }
  }

  // Looking for a free nurse first saves most of the moves.
  for nurse, name in staff {
    if role_of[nurse] is none and not asked[nurse] and has_skill(skills, name, roles[role]) {
      role_of[nurse] = role
      return true
    }
  }

  for nurse, name in staff {
    invariant role_of == old role_of
    invariant every other in 0..staff.size {
      if (old asked)[other] { asked[other] }
    }

    invariant every other in 0..nurse {
      asked[other] or not can_do(skills, staff[other], roles[role])
    }

    // Each nurse asked so far is stuck in a role, since all who could take it over have been asked.
    invariant every other in 0..staff.size {
      if asked[other] and not (old asked)[other] {
        role_of[other] is some(held) and are_all_asked(roles[held], asked, staff, skills)
      }
    }

    if asked[nurse] or not has_skill(skills, name, roles[role]) { continue }
    asked[nurse] = true
    if role_of[nurse] is some(held) {
      // allow(may-not-terminate): each level asks another of the shift's staff
      if not fill_role(held, roles, staff, skills, edit role_of, edit asked) { continue }
    }

    role_of[nurse] = role
    return true
  }

  false
}

// A search that fails has asked everyone who could help, and they're all needed where they are.
fn shortage(
  unfilled: Size,
  roles: [Name],
  staff: [Name],
  skills: Skills,
  role_of: [Size?],
  asked: [Bool],
) -> Shortage {
  proved require unfilled < roles.size and role_of.size == staff.size
  proved require are_qualified(role_of, roles, staff, skills)
  proved require are_all_asked(roles[unfilled], asked, staff, skills)
  proved require every nurse in 0..staff.size {
    if asked[nurse] {
      role_of[nurse] is some(held)
        and held != unfilled
        and are_all_asked(roles[held], asked, staff, skills)
        and every other in 0..nurse { role_of[other] != held }
    }
  }

  claim result.is_real(roles, staff, skills)

  var found = Shortage { roles: [roles[unfilled]], nurses: [] }
  spec var places: List<Size> = [unfilled]  // where each of `found.roles` is in `roles`
  for nurse, name in staff {
    invariant found.nurses.size + 1 == found.roles.size == places.size
    invariant every at, place in places {
      place < roles.size
        and found.roles[at] == roles[place]
        and are_all_asked(roles[place], asked, staff, skills)
        and (place == unfilled or any other in 0..nurse { role_of[other] == place })
    }

    invariant every other in 0..nurse {
      if asked[other] { found.nurses.has(staff[other]) }
    }

    invariant every each in found.nurses {
      staff.has(each) and found.roles.any(role => can_do(skills, each, role))
    }

    if asked[nurse] {
      held = role_of[nurse] else panic("a free nurse would have taken the role")
      found.nurses.push(name)
      found.roles.push(roles[held])
      spec places = places + [held]
    }
  }

  prove every role in found.roles { found.roles.count_of(role) <= roles.count_of(role) } by {
    counts_within(found.roles, places, roles, role)
  }

  found.roles.sort()
  found
}
