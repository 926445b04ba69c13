// Where a request for a swap or a gift stands, and the verdict that it gets.
part of state

pub data Proposal { revision: Size, exchange: Exchange }

// Both name the same revision and handovers.
spec fn Proposal.is_copy_of(self, other: Proposal) -> Bool {
  @revision == other.revision
    and @exchange.is_within(other.exchange)
    and other.exchange.is_within(@exchange)
}

pub type Verdict =
  | allowed(current: Size, after: Roster)  // It could be made now.
  // It has been made, and that gave this revision.
  | approved(revision: Size, warnings: List<Warning>)
  | refused(current: Size, obstacles: List<Obstacle>)
  | stale(current: Size)

// ## Where a request stands

// Every change between these two revisions was a swap or a gift, so none was a publish.
spec fn State.has_only_swaps(self, from: Int, to: Int) -> Bool {
  every at in from..to { @approvals.row(at) is not none }
}

// The roster has reached this revision, and none has been published since.
pub spec fn State.is_open(self, revision: Int) -> Bool {
  revision <= @revision and @has_only_swaps(revision, @revision)
}

// These very handovers, and no others, were made at this revision, for a request that named the
// same one as the proposal.
spec fn State.has_made_at(self, proposal: Proposal, at: Int) -> Bool {
  proposal.revision <= at < @revision
    and @has_only_swaps(proposal.revision, at)
    and (@named_revisions.row(at) else at) == proposal.revision
    and @approvals.row(at) is some(made)
    and made.is_within(proposal.exchange)
    and proposal.exchange.is_within(made)
}

pub spec fn State.has_made(self, proposal: Proposal) -> Bool {
  any at in proposal.revision..@revision { @has_made_at(proposal, at) }
}

spec fn State.has_no_for(self, proposal: Proposal) -> Bool {
  @noes.row((proposal.revision, proposal.exchange.ring())) is not none
}

// The proposal hasn't been made, and never may be: it was told no, or a publish closed its
// revision.
pub spec fn State.will_never_make(self, proposal: Proposal) -> Bool {
  not @has_made(proposal)
    and (@has_no_for(proposal)
      or (proposal.revision <= @revision and not @is_open(proposal.revision)))
}

// What the saved yeses, noes and publishes mean for a proposal.
type Standing =
  | repeat(revision: Size)    // It has been made, and that gave this revision.
  | closed                    // Its revision is from before the latest publish.
  | early(was_told_no: Bool)  // Its revision is still to come.
  | open(was_told_no: Bool)   // Its verdict depends on the roster.

// Whether the proposal has its yes or no for good.
fn Standing.is_final(self) -> Bool {
  match self {
    :repeat(_) | :closed => true
    :early(was_told_no) | :open(was_told_no) => was_told_no
  }
}

fn State.standing(self, proposal: Proposal) -> Standing {
  claim (result is :repeat(_)) == @has_made(proposal)
  claim (result is :early(_)) == (proposal.revision > @revision)
  claim (result is :open(_)) == (@is_open(proposal.revision) and not @has_made(proposal))
  claim if result is :repeat(revision) { @has_made_at(proposal, revision - 1) }
  claim if result is :early(was_told_no) | :open(was_told_no) {
    was_told_no == @has_no_for(proposal)
  }

  asked = proposal.exchange.ring()
  for at in proposal.revision..@revision {
    named = @named_revisions.get(at) else at
    proof if @approvals.row(at) is some(made) { swap.copies_share_a_ring(made, proposal.exchange) }

    // There may be thousands of approvals to look at, and `get` would copy each.
    is_repeat = @approvals.read(at, made => named == proposal.revision and made.has_ring(asked))
      else return :closed
    if is_repeat { return :repeat(at + 1) }
  }

  was_told_no = @noes.has((proposal.revision, asked))
  if proposal.revision > @revision { :early(was_told_no) } else { :open(was_told_no) }
}

pub fn State.noes_for(self, revision: Size) -> Noes {
  claim every exchange: Exchange {
    result.has(exchange.ring()) == @has_no_for(Proposal { revision, exchange })
  }

  Set.of(@noes.all().under(revision).keys().map(key => key.1))
}

// ## Judging one

// The proposal is neither a repeat nor out of date, so it's judged on the current roster.
spec fn State.must_review(self, proposal: Proposal) -> Bool {
  @is_open(proposal.revision)
    and not @has_made(proposal)
    and (proposal.revision == @revision or swap.are_givers_on(@roster, proposal.exchange))
}

spec fn State.must_allow(self, proposal: Proposal, now: Moment) -> Bool {
  @is_open(proposal.revision)
    and not @has_made(proposal)
    and not @has_no_for(proposal)
    and swap.is_fair(@roster, proposal.exchange, now)
}

spec fn State.must_refuse(self, proposal: Proposal, now: Moment) -> Bool {
  @must_review(proposal) and not swap.is_fair(@roster, proposal.exchange, now)
}

// The nurses' own, coming shifts have changed hands safely, and the rest is as it was.
spec fn is_safely_made(before: Roster, after: Roster, exchange: Exchange, now: Moment) -> Bool {
  swap.is_exchanged(before, after, exchange)
    and swap.is_safe_change(before, after)
    and every duty in exchange.duties { swap.is_theirs_to_give(duty, before, now) }
}

// All that the verdict says is so.
spec fn State.bears_out(self, verdict: Verdict, proposal: Proposal, now: Moment) -> Bool {
  match verdict {
    :allowed(current, after) =>
      current == @revision and is_safely_made(@roster, after, proposal.exchange, now)
    :approved(revision, warnings) => @has_made_at(proposal, revision - 1)
      and swap.are_warnings(warnings, @roster, @revision, proposal.exchange)
    :refused(current, found) =>
      current == @revision and swap.are_reasons(found, @roster, proposal.exchange, now)
    :stale(current) => current == @revision
  }
}

pub fn State.judge(self, proposal: Proposal, now: Moment) -> Verdict {
  claim @bears_out(result, proposal, now)

  // It's stale if it's none of these.
  claim (result is :approved(_, _)) == @has_made(proposal)
  claim (result is :allowed(_, _)) == @must_allow(proposal, now)
  claim (result is :refused(_, _)) == @must_refuse(proposal, now)

  @verdict(proposal, @standing(proposal), now)
}

// Judges the proposal only if it has its yes or no for good, so that there's nothing to save.
pub fn State.final_verdict(self, proposal: Proposal, now: Moment) -> Verdict? {
  claim (result is not none) == (@has_made(proposal) or @will_never_make(proposal))
  claim if result is some(verdict) { identical(verdict, @judge(proposal, now)) }

  standing = @standing(proposal)
  if standing.is_final() { @verdict(proposal, standing, now) } else { none }
}

fn State.verdict(self, proposal: Proposal, standing: Standing, now: Moment) -> Verdict {
  Proposal { revision: named, exchange } = proposal
  match standing {
    :repeat(revision) => :approved(revision, swap.warnings(@roster, @revision, exchange))
    :closed | :early(_) => :stale(@revision)
    :open(_) if named < @revision and not swap.has_givers(@roster, exchange) => :stale(@revision)
    :open(was_told_no) => match take swap.review(@roster, exchange, now) {
      :allowed(after) => if was_told_no { :stale(@revision) } else { :allowed(@revision, after) }
      :refused(obstacles) => :refused(@revision, obstacles)
    }
  }
}

// ## Saving its yes or no

// The exchange has been made and has taken the next revision, and its approval is all that's new.
spec fn State.adds_yes_to(self, before: State, proposal: Proposal, now: Moment) -> Bool {
  is_safely_made(before.roster, @roster, proposal.exchange, now)
    and @revision == before.revision + 1
    and @approvals.row(before.revision) == proposal.exchange
    and @approvals.differs_only_at(before.approvals, before.revision)
    and @named_revisions.differs_only_at(before.named_revisions, before.revision)
    and identical(@noes, before.noes)
}

// The proposal's no is all that's new. It stands for every copy, and is held against nothing else.
spec fn State.adds_no_to(self, before: State, proposal: Proposal) -> Bool {
  identical(self, State { ..before, noes: @noes })
    and @noes.differs_only_at(before.noes, (proposal.revision, proposal.exchange.ring()))
    and every other: Proposal {
      if other.is_copy_of(proposal) {
        @will_never_make(other)
      } else {
        @has_no_for(other) == before.has_no_for(other)
      }
    }
}

// Makes the exchange if it's allowed, and otherwise saves the no.
pub fn State.submit(edit self, proposal: Proposal, now: Moment) -> Verdict {
  spec before = old self

  claim result is not :allowed(_, _) and @bears_out(result, proposal, now)

  // It's stale if it's neither of these.
  claim (result is :approved(_, _))
    == (before.has_made(proposal) or before.must_allow(proposal, now))
  claim (result is :refused(_, _)) == before.must_refuse(proposal, now)

  // A repeat changes nothing, and any other request saves just its own yes or no.
  claim if before.has_made(proposal) {
    identical(self, before)
  } else if result is :approved(revision, _) {
    revision == @revision and @adds_yes_to(before, proposal, now)
  } else {
    @adds_no_to(before, proposal)
  }

  // However many swaps are made, a revision that a request could name will still do.
  claim every named: Int {
    if before.is_open(named) { @is_open(named) }
  }

  // A late copy of a request that was told no changes nobody's shifts, however late it comes.
  claim if before.will_never_make(proposal) {
    result is not :approved(_, _) and identical(@roster, before.roster)
  }

  claim every other: Proposal {
    if before.will_never_make(other) { @will_never_make(other) }
  } by {
    swap.copies_share_a_ring(other.exchange, proposal.exchange)
  }

  verdict = @judge(proposal, now)
  if verdict is :refused(_, _) | :stale(_) {
    @noes.put((proposal.revision, proposal.exchange.ring()), ())
  }

  :allowed(_, after) = verdict else return verdict
  @roster = after
  @approvals.insert(@revision, proposal.exchange)
  @named_revisions.insert(@revision, proposal.revision)
  @revision += 1
  proof swap.nothing_to_warn_of(old @roster, @roster, @revision, proposal.exchange, now)
  prove every other: Proposal {
    every at: Int {
      if @has_made_at(other, at) {
        (old self).has_made_at(other, at) or other.is_copy_of(proposal)
      }
    }
  }

  :approved(@revision, [])
}
