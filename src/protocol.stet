// Parses the body of a request.
import ./names { Name }
import ./roster { Duty }
import ./state { Proposal }
import ./swap { Exchange }

pub type Request =
  | swap(Proposal)  // or a gift
  | check(Proposal)
  | find(Duty, from: Name?)
  | shifts(nurse: Name, from: Name?)
  | staff(shift: Name)

pub table BadRequest | message: Str {
  command            | "expected SWAP, GIVE, CHECK, FIND, SHIFTS or STAFF, with its arguments"
  revision           | "a revision is a whole number"
  bad_name           | "a name is 1 to 32 lower-case letters, digits, dots, dashes or underscores"
  exchange           | "expected two or three different nurses, each followed by a different shift"
  gift               | "a shift can only be given to another nurse"
}

pub fn parse(body: Str) -> Request fails BadRequest {
  words = body.words().list()
  match words {
    ["SWAP", revision, ..] => :swap(parse_proposal(revision, words[2..]))
    ["GIVE", revision, nurse, shift, taker] => :swap(parse_gift(revision, nurse, shift, taker))
    ["CHECK", revision, ..] => :check(parse_proposal(revision, words[2..]))
    ["FIND", nurse, shift] => :find(parse_duty(nurse, shift), none)
    ["FIND", nurse, shift, from] => :find(parse_duty(nurse, shift), parse_name(from))
    ["SHIFTS", nurse] => :shifts(parse_name(nurse), none)
    ["SHIFTS", nurse, from] => :shifts(parse_name(nurse), parse_name(from))
    ["STAFF", shift] => :staff(parse_name(shift))
    else => fail :command
  }
}

fn parse_proposal(digits: Str, words: [Str]) -> Proposal fails BadRequest {
  revision = parse_revision(digits)
  var duties = List<Duty>()
  for pair in words.chunks(2) {
    [nurse, shift] = pair else fail :exchange
    duties.push(parse_duty(nurse, shift))
  }

  Proposal { revision, exchange: Exchange.of(duties) else fail :exchange }
}

fn parse_gift(digits: Str, nurse: Str, shift: Str, taker: Str) -> Proposal fails BadRequest {
  revision = parse_revision(digits)
  duty = parse_duty(nurse, shift)
  Proposal { revision, exchange: Exchange.gift(duty, parse_name(taker)) else fail :gift }
}

fn parse_revision(digits: Str) -> Size fails BadRequest {
  number = digits.to_int() else fail :revision
  Size.of(number) else fail :revision
}

fn parse_duty(nurse: Str, shift: Str) -> Duty fails BadRequest {
  Duty { nurse: parse_name(nurse), shift: parse_name(shift) }
}

fn parse_name(word: Str) -> Name fails BadRequest { Name.of(word) else fail :bad_name }
