// Writes the body of each reply.
import time
import ./explain { explain, explain_warning }
import ./names { Name }
import ./offers
import ./rest { Period }
import ./roster { Duty }
import ./search { Search }
import ./state { State, Verdict }
import ./swap { Exchange }

const shifts_per_page = 12  // so that a page fits in one Ethernet frame

pub fn verdict(found: Verdict, exchange: Exchange) -> Text {
  claim result.starts_with("APPROVED") == (found is :approved(_, _))
  claim result.starts_with("REFUSED") == (found is :refused(_, _))
  claim result.starts_with("STALE") == (found is :stale(_))

  match found {
    :allowed(current, _) => "ALLOWED {current}\n{moves(exchange)}"
    :approved(revision, warnings) => {
      var reply = "APPROVED {revision}\n{moves(exchange)}"
      for warning in warnings { reply.add("\nwarning {explain_warning(warning)}") }
      reply
    }
    :stale(current) => "STALE {current}"
    :refused(current, obstacles) => {
      var reply = "REFUSED {current}"
      for obstacle in obstacles { reply.add("\nobstacle {explain(obstacle)}") }
      reply
    }
  }
}

// The lines that follow a refusal's obstacles, each with a line break before it.
pub fn options(exchanges: [Exchange]) -> Text {
  lines = exchanges.map(option => {
    "\noption {option.duties.map(duty => "{duty.nurse} {duty.shift}").join(" ")}"
  })

  lines.join("")
}

fn moves(exchange: Exchange) -> Text {
  lines = exchange.handovers().map(handover => {
    "move {handover.given.shift} from {handover.given.nurse} to {handover.taken.nurse}"
  })

  lines.join("\n")
}

// Lists the colleagues who could take a shift, leaving out any whose names come before `from`.
pub fn find(state: State, duty: Duty, from: Name?, now: Moment) -> Text {
  State { roster, revision, .. } = state
  if swap.obstacle_to_giving(roster, duty, now) is some(obstacle) {
    return "REFUSED {revision}\nobstacle {explain(obstacle)}"
  }

  page = offers.find(Search { roster, noes: state.noes_for(revision), now }, duty, from)
  var reply = "OK {revision}"
  for offer in page.offers {
    if offer.takes_gift { reply.add("\ngive {offer.colleague}") }
    if not offer.swaps.is_empty() {
      reply.add("\nswap {offer.colleague} {offer.swaps.join(" ")}")
    }
  }

  if page.more is some(next) { reply.add("\nmore {next}") }
  reply
}

// Lists a nurse's shifts that haven't started, leaving out any that come before `from`.
pub fn shifts(state: State, nurse: Name, from: Name?, now: Moment) -> Text {
  all = state.roster.shifts
  if not state.roster.nurses.has(nurse) { return "BAD {explain(:unknown_nurse(nurse))}" }
  var first = 0
  if from is some(name) {
    first = all.find_where(shift => shift.name() == name)
      else return "BAD {explain(:unknown_shift(name))}"
  }

  coming = all[first..].filter(shift => shift.staff.has(nurse) and now < shift.period.start)
  var reply = "OK {state.revision}"
  for shift in coming.first_items(shifts_per_page) { reply.add("\n{describe(shift.period)}") }
  if coming.get(shifts_per_page) is some(next) { reply.add("\nmore {next.name()}") }
  reply
}

fn describe(period: Period) -> Text {
  kind = if period.is_night { "night" } else { "day" }
  "shift {period.shift} {time.Timestamp.of(period.start)} {time.Timestamp.of(period.end)} {kind}"
}

// Lists who is on a shift, and in which role.
pub fn staff(state: State, name: Name) -> Text {
  shift = state.roster.shift(name) else return "BAD {explain(:unknown_shift(name))}"
  var reply = "OK {state.revision}\n{describe(shift.period)}"
  cover = state.roster.cover(shift)
  for nurse in shift.staff {
    reply.add("\nnurse {nurse}")
    if cover is :filled(lineup) and lineup.find(nurse) is some(role) {
      reply.add(" as {shift.roles[role]}")
    }
  }

  if cover is :short(shortage) { reply.add("\nobstacle {explain(:skills(name, shortage))}") }
  reply
}
