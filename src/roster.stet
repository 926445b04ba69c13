// A ward's roster, and what can be wrong with putting someone on it.
part proofs/roster

import bytes { Bytes }
import ./cover { Cover, Shortage, Skills }
import ./names { Name }
import ./rest { Breach, Period, Rules }

pub data Shift { period: Period, roles: List<Name>, staff: List<Name> }
  where Set.of(staff).size == staff.size

pub type Roster {
  pub readonly rules: Rules,
  pub readonly nurses: Skills,
  pub readonly shifts: List<Shift>,
}
  // allow(slow-guard): it's tested once, on opening the store, and a file has at most 1,200 shifts
  claim is_well_formed(@nurses, @shifts)

pub Roster is Bytes

// The shifts have different names, are in order of their starts, and have only these nurses on
// them.
pub spec fn is_well_formed(nurses: Skills, shifts: [Shift]) -> Bool {
  every at, shift in shifts {
    shift.staff.all(nurse => nurses.has(nurse)) and every earlier in 0..at {
      shifts[earlier].period.shift != shift.period.shift
        and shifts[earlier].period.start <= shift.period.start
    }
  }
}

pub fn Roster.new(rules: Rules, take nurses: Skills, take shifts: List<Shift>) -> Roster {
  proved require is_well_formed(nurses, shifts)

  Roster { rules, nurses, shifts }
}

// One nurse on one shift.
pub data Duty { nurse: Name, shift: Name }

pub Duty is Ordered

pub type Obstacle =
  | unknown_nurse(Name)
  | unknown_shift(Name)
  | started(shift: Name)
  | not_working(Duty)
  | already_working(Duty)
  | rest(Duty, Breach)
  | skills(shift: Name, shortage: Shortage)

pub fn Shift.name(self) -> read Name { @period.shift }

pub fn Roster.shift(self, name: Name) -> read Shift? {
  claim if result is some(found) { found.period.shift == name and @shifts.has(found) }
  claim every shift in @shifts {
    if shift.period.shift == name { result == shift }
  }

  @shifts.first_where(shift => shift.name() == name)
}

pub fn Roster.has(self, duty: Duty) -> Bool {
  @shift(duty.shift) is some(shift) and shift.staff.has(duty.nurse)
}

// All that a nurse works, in the order of these shifts.
pub spec fn diary(shifts: [Shift], nurse: Name) -> [Period] {
  shifts.filter(shift => shift.staff.has(nurse)).map(shift => shift.period)
}

// The nurse's diary, apart from one shift.
pub spec fn periods_worked(shifts: [Shift], nurse: Name, except: Name) -> [Period] {
  shifts
    .filter(shift => shift.staff.has(nurse) and shift.period.shift != except)
    .map(shift => shift.period)
}

pub fn Roster.periods(self, nurse: Name) -> List<Period> {
  claim identical(result, diary(@shifts, nurse))

  @shifts.filter(shift => shift.staff.has(nurse)).map(shift => shift.period)
}

pub fn Roster.other_periods(self, nurse: Name, except: Name) -> List<Period> {
  claim identical(result, periods_worked(@shifts, nurse, except))
  claim every shift in @shifts {
    if shift.staff.has(nurse) and shift.period.shift != except { result.has(shift.period) }
  }

  @shifts
    .filter(shift => shift.staff.has(nurse) and shift.name() != except)
    .map(shift => shift.period)
}

pub spec fn Roster.is_covered(self, shift: Shift) -> Bool {
  cover.can_be_staffed(shift.roles, shift.staff, @nurses)
}

pub fn Roster.cover(self, shift: Shift) -> Cover {
  claim if result is :filled(lineup) { cover.is_lineup(lineup, shift.roles, shift.staff, @nurses) }
  claim (result is :filled(_)) == @is_covered(shift)
  claim if result is :short(shortage) { shortage.is_real(shift.roles, shift.staff, @nurses) }

  cover.fill_roles(shift.roles, shift.staff, @nurses)
}

pub spec fn Roster.is_rested(self, nurse: Name, shift: Shift) -> Bool {
  @rules.is_rested(shift.period, periods_worked(@shifts, nurse, shift.period.shift))
}

// The obstacle is a real shortage on this shift, or a real breach by one of these nurses on it.
pub spec fn Roster.is_fault_of(self, obstacle: Obstacle, shift: Shift, nurses: [Name]) -> Bool {
  match obstacle {
    :rest(duty, breach) => duty.shift == shift.period.shift
      and nurses.has(duty.nurse)
      and @rules.is_broken_by(breach, shift.period, periods_worked(@shifts, duty.nurse, duty.shift))
    :skills(name, shortage) =>
      name == shift.period.shift and shortage.is_real(shift.roles, shift.staff, @nurses)
    else => false
  }
}

// Checks the rest of these nurses around one of the roster's shifts, and then the shift's roles.
pub fn Roster.obstacles_on(self, shift: Shift, nurses: [Name]) -> List<Obstacle> {
  claim result.is_empty()
    == (@is_covered(shift) and every nurse in nurses { @is_rested(nurse, shift) })
  claim every obstacle in result { @is_fault_of(obstacle, shift, nurses) }

  var obstacles = List<Obstacle>()
  for nurse in nurses {
    if @rules.breach(shift.period, @other_periods(nurse, shift.name())) is some(breach) {
      obstacles.push(:rest(Duty { nurse, shift: shift.name() }, breach))
    }
  }

  if @cover(shift) is :short(shortage) { obstacles.push(:skills(shift.name(), shortage)) }
  obstacles
}

spec fn warns_of(obstacles: [Obstacle], nurse: Name, shift: Name) -> Bool {
  any obstacle in obstacles {
    obstacle is :rest(duty, _) and duty.nurse == nurse and duty.shift == shift
  }
}

spec fn Roster.has_each_breach(self, obstacles: [Obstacle], nurse: Name) -> Bool {
  every shift in @shifts {
    if shift.staff.has(nurse) {
      @is_rested(nurse, shift) or warns_of(obstacles, nurse, shift.period.shift)
    }
  }
}

// This goes nurse by nurse, since `obstacles_on` would read the whole roster for each duty.
pub fn Roster.all_obstacles(self) -> List<Obstacle> {
  claim every obstacle in result {
    any shift in @shifts { @is_fault_of(obstacle, shift, shift.staff) }
  }

  claim every shift in @shifts {
    @is_covered(shift)
      or any obstacle in result { obstacle is :skills(name, _) and name == shift.period.shift }
  }

  claim every nurse: Name { @has_each_breach(result, nurse) }

  var obstacles = List<Obstacle>()
  for nurse, _ in @nurses {
    invariant every done, _ in @nurses { _rest.has(done) or @has_each_breach(obstacles, done) }

    obstacles.append(@breaches_by(nurse))
  }

  for shift in @shifts {
    invariant every nurse, _ in @nurses { @has_each_breach(obstacles, nurse) }

    if @cover(shift) is :short(shortage) { obstacles.push(:skills(shift.name(), shortage)) }
  }

  obstacles
}

fn Roster.breaches_by(self, nurse: Name) -> List<Obstacle> {
  claim @has_each_breach(result, nurse)
  claim every obstacle in result {
    any shift in @shifts { @is_fault_of(obstacle, shift, shift.staff) }
  }

  var obstacles = List<Obstacle>()
  periods = @periods(nurse)
  for at, period in periods {
    invariant every done in periods[..at] {
      @rules.is_rested(done, periods_worked(@shifts, nurse, done.shift))
        or warns_of(obstacles, nurse, done.shift)
    }

    others = periods.filter(other => other.shift != period.shift)
    proof filters_combine(@shifts, nurse, period.shift)
    prove identical(others, apart_from(periods, period.shift))
    if @rules.breach(period, others) is some(breach) {
      obstacles.push(:rest(Duty { nurse, shift: period.shift }, breach))
    }
  }

  obstacles
}
