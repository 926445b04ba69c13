// Writes the body of each reply.
import ./explain { explain }
import ./roster { Roster }
import ./state { Proposal, Verdict }
import ./suggest
import ./swap { Exchange }

// For a refusal, `roster` has to be at the proposal's revision.
pub fn verdict(roster: Roster, proposal: Proposal, found: Verdict, now: Moment) -> Text {
  match found {
    :allowed(_) => "ALLOWED {proposal.revision}\n{handovers(proposal.exchange)}"
    :approved(revision) => "APPROVED {revision}\n{handovers(proposal.exchange)}"
    :stale(current) => "STALE {current}"
    :refused(obstacles) => {
      var reply = "REFUSED {proposal.revision}"
      for obstacle in obstacles { reply.add("\nobstacle {explain(obstacle)}") }
      for option in suggest.three_way_exchanges(roster, proposal.exchange, now) {
        reply.add("\noption {option.duties.map(duty => "{duty.nurse} {duty.shift}").join(" ")}")
      }

      reply
    }
  }
}

fn handovers(exchange: Exchange) -> Text {
  lines = exchange.duties.map(duty => {
    "move {duty.shift} from {duty.nurse} to {exchange.worker(duty.nurse, duty.shift)}"
  })

  lines.join("\n")
}
