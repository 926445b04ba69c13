// The README's example ward, for the other tests.
import ./roster { Roster }
import ./roster_file

const ward_bytes: [u8] = embed "../ward.json"

pub fn ward_json() -> Text { ward_bytes.utf8_lossy() }

pub fn ward() -> Roster {
  draft = roster_file.decode(ward_bytes) catch _ { panic("the example is valid") }
  draft.roster
}
