// Requests on the sample ward that several scenes send, and parts of their replies.

pub const two_way = "SWAP 1 ann mon-early cat thu-early"
pub const two_way_moves = "move mon-early from ann to cat\nmove thu-early from cat to ann"
pub const two_way_approval = "APPROVED 2\n{two_way_moves}"

pub const gift = "GIVE 1 ann mon-early cat"
pub const gift_move = "move mon-early from ann to cat"
pub const gift_approval = "APPROVED 2\n{gift_move}"

// This takes a revision, and doesn't get in the way of the others.
pub const wednesday_gift = "GIVE 1 fay wed-early eve"

pub const night_gift = "GIVE 1 fay sun-night eve"

pub const night_refusal =
  "REFUSED 1\nobstacle nights: sun-night would put eve over the limit of 2 in a row"

// Once Eve has given this night away, she could take Fay's.
pub const clearing_gift = "GIVE 1 eve fri-night ann"

// The reply to Ann and Gus's swap, once Cat has given Thursday to Fay.
pub const later_refusal: List<Str> = [
  "REFUSED 2",
  "obstacle skills: mon-early needs iv, and nobody on it would be qualified",
  "option gus tue-late ann mon-early bob thu-early",
  "option gus tue-late ann mon-early eve thu-early",
  "option gus tue-late ann mon-early fay thu-early",
]

// The warnings that a repeat has for one move, once its shift has gone back to the giver.
pub fn undone_warnings(giver: Str, shift: Str, taker: Str, revision: Size) -> Text {
  "warning {giver} is on {shift} again at revision {revision}\n"
    + "warning {taker} is no longer on {shift} at revision {revision}"
}
