// Matches a shift's staff to its required roles. A role is named for the skill that it needs.
import ./names { Name }

// Each nurse's skills.
pub type Skills = Map<Name, List<Name>>

// There are more of these roles than of these nurses, and nobody else on the shift can fill one.
pub data Shortage { roles: List<Name>, nurses: List<Name> }

// A lineup has the nurse for each role, in the roles' order.
pub type Cover = filled(lineup: List<Name>) | short(Shortage)

pub spec fn is_lineup(lineup: [Name], roles: [Name], staff: [Name], skills: Skills) -> Bool {
  lineup.size == roles.size
    and lineup.all_distinct(nurse => nurse)
    and every role, nurse in lineup {
      staff.has(nurse) and skills.get(nurse) is some(held) and held.has(roles[role])
    }
}

pub fn fill_roles(roles: [Name], staff: [Name], skills: Skills) -> Cover {
  proved require staff.all_distinct(nurse => nurse)
  claim if result is :filled(lineup) { is_lineup(lineup, roles, staff, skills) }

  // Each nurse has room for one role. Both are positions in their lists.
  var role_of = List<Size?>.filled(staff.size, none)
  for role in 0..roles.size {
    var asked = List.filled(staff.size, false)
    if not fill_role(role, roles, staff, skills, edit role_of, edit asked) {
      return :short(shortage(role, roles, staff, role_of, asked))
    }
  }

  :filled(List.filled_by(roles.size, role => staff[holder_of(role, role_of)]))
}

fn holder_of(role: Int, role_of: [Size?]) -> Size {
  claim result < role_of.size and role_of[result] == role

  role_of.find_where(held => held == role) else panic("every role has been filled")
}

fn has_skill(skills: Skills, nurse: Name, skill: Name) -> Bool {
  skills.get(nurse) is some(held) and held.has(skill)
}

spec fn are_qualified(role_of: [Size?], roles: [Name], staff: [Name], skills: Skills) -> Bool {
  every nurse, held in role_of {
    if held is some(role) {
      role < roles.size and nurse < staff.size and has_skill(skills, staff[nurse], roles[role])
    }
  }
}

// Finds a nurse for a role, moving others between roles if it has to (Kuhn's algorithm).
fn fill_role(
  role: Size,
  roles: [Name],
  staff: [Name],
  skills: Skills,
  edit role_of: [Size?],
  edit asked: [Bool],
) -> Bool {
  require role < roles.size and role_of.size == staff.size and asked.size == staff.size
  proved require are_qualified(role_of, roles, staff, skills)
  claim are_qualified(role_of, roles, staff, skills)
  claim if not result { role_of == old role_of }
  claim every nurse in 0..staff.size {
    if (old asked)[nurse] { asked[nurse] and role_of[nurse] == (old role_of)[nurse] }
  }

  // The nurses who hadn't been asked take on this role, and keep all of theirs between them.
  claim if result {
    any nurse in 0..staff.size { not (old asked)[nurse] and role_of[nurse] == role }
  }

  claim every nurse in 0..staff.size {
    if not (old asked)[nurse] and (old role_of)[nurse] is not none {
      any heir in 0..staff.size {
        not (old asked)[heir] and role_of[heir] == (old role_of)[nurse]
      }
    }
  }

  // Looking for a free nurse first saves most of the moves.
  for nurse, name in staff {
    if role_of[nurse] is none and not asked[nurse] and has_skill(skills, name, roles[role]) {
      role_of[nurse] = role
      return true
    }
  }

  for nurse, name in staff {
    invariant role_of == old role_of
    invariant every other in 0..staff.size {
      if (old asked)[other] { asked[other] }
    }

    if asked[nurse] or not has_skill(skills, name, roles[role]) { continue }
    asked[nurse] = true
    if role_of[nurse] is some(held) {
      // allow(may-not-terminate): each level asks another of the shift's staff
      if not fill_role(held, roles, staff, skills, edit role_of, edit asked) { continue }
    }

    role_of[nurse] = role
    return true
  }

  false
}

// A search that fails has asked everyone who could help, and they're all needed where they are.
fn shortage(
  unfilled: Size,
  roles: [Name],
  staff: [Name],
  role_of: [Size?],
  asked: [Bool],
) -> Shortage {
  var found = Shortage { roles: [roles[unfilled]], nurses: [] }
  for nurse, name in staff {
    if asked[nurse] {
      found.nurses.push(name)
      found.roles.push(roles[role_of[nurse] else panic("a free nurse would have taken the role")])
    }
  }

  found.roles.sort()
  found
}
