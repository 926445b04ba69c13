// The counting arguments which show that a shortage is real.
part of cover

// Items from different places in a list can't outnumber those in the list.
proof fn counts_within(part: [Name], places: [Size], whole: [Name], name: Name) {
  require part.size == places.size, places.all_distinct(place => place)
  require every at, place in places { place < whole.size and part[at] == whole[place] }
  claim part.count_of(name) <= whole.count_of(name)

  here = places.filter(place => whole[place] == name)
  there = range_list(0, whole.size).filter(at => whole[at] == name)
  prove here.size == part.count_of(name)
  prove every place in here { there.has(place) } by {
    prove range_list(0, whole.size)[place] == place
  }

  pigeonhole(here, place => Int(place), there)
}

// A lineup would need a different one of the shortage's nurses for each of its roles.
proof fn no_lineup_if_short(
  found: Shortage,
  lineup: [Name],
  roles: [Name],
  staff: [Name],
  skills: Skills,
) {
  require found.is_real(roles, staff, skills)
  claim not is_lineup(lineup, roles, staff, skills)

  if is_lineup(lineup, roles, staff, skills) {
    places = range_list(0, roles.size).filter(at => found.roles.has(roles[at]))
    pigeonhole(places, at => lineup[at], found.nurses)
    no_longer(found.roles, roles.filter(role => found.roles.has(role)))
  }
}

// A list is no longer than one that has each of its items at least as often.
proof fn no_longer(part: [Name], whole: [Name]) {
  require every name in part { part.count_of(name) <= whole.count_of(name) }
  claim part.size <= whole.size

  if part.last() is some(name) and whole.find(name) is some(at) {
    no_longer(part[..part.size - 1], whole.without(at))
  }
}
