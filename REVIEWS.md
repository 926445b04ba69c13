# Reviews

## 2027-01-09, at 0b07868
One bug was found. Each example starts from ward.json, freshly published, unless it says otherwise.

### Bug: a second copy of a refused request can swap the shifts back
Ann gets the two shifts the wrong way round, is refused, and corrects it. Then her first datagram arrives again, byte for byte, because the network delayed a copy or someone without the key recorded it.

| Tag | Request | Reply |
|-|-|-|
| t1 | `SWAP 1 ann tue-late bob mon-early` | `REFUSED 1`, since neither is on that shift |
| t2 | `SWAP 1 ann mon-early bob tue-late` | `APPROVED 2` |
| t1 | `SWAP 1 ann tue-late bob mon-early` | **`APPROVED 3`**, with `move tue-late from ann to bob` and `move mon-early from bob to ann` |

- **The right answer:** the copy changes nothing, and Bob keeps mon-early. SPEC.md says "Receiving the same request twice never swaps the shifts back", and so does rule 5 in NOTES.md. The build from before the last ticket (4da47c3) answers the copy with `STALE 2`.
- **What it did:** it undid the approved swap. `STAFF mon-early` has Ann again, though the two were last told that it's Bob's. Sending t2 again still gets `APPROVED 2`, with `move mon-early from ann to bob`.

A stale request does it too. After `GIVE 1 fay wed-early eve`, Ann's `SWAP 1 ann mon-early bob tue-late` gets `APPROVED 3`, and Bob's `SWAP 2 ann mon-early bob tue-late` gets `STALE 3`. They change their minds, and `SWAP 3 bob mon-early ann tue-late` gets `APPROVED 4`. A copy of Bob's request then gets `APPROVED 5`, and undoes that.

The ticket does ask for such a request to be approved when it's new, but it doesn't give up the spec's rule for one that's received twice. The open question in NOTES.md covers copies of a no, without saying that they can break that rule.

### For the owner to decide
README.md or NOTES.md allows each of these. Each was seen, and could hurt a nurse.

1. **A no can turn into a yes that nobody hears.** `GIVE 1 fay sun-night eve` is refused for too many nights, and `GIVE 1 eve fri-night ann` is approved. A copy of the first then gets `APPROVED 3`, so Eve is on a night that she was told she couldn't take. This is the open question in NOTES.md.
2. **A nurse who asks again can be told `APPROVED` for a shift that stays theirs.** Send `GIVE 1 ann mon-early cat`, `GIVE 1 cat mon-early ann`, and then the first again as a new request. It gets `APPROVED 2` and `move mon-early from ann to cat`, but Ann is still on the shift. Only the old revision shows that it's a repeat, and now that old revisions will do, nurses have less reason to look at it. The same happens after `--anyway` undoes a gift.
3. **A publish can undo half of a gift, or lengthen it, with no warning.** After `GIVE 1 ann mon-early cat`, an export that's edited to have Ann back on mon-early beside Cat publishes silently. So does one in which Cat's mon-early ends eight hours later.
4. **Taking a nurse off the ward and putting them back forgets their last night.** On a roster where Ann's night ended an hour ago, giving her a day shift that starts in an hour is refused. Publish a file without her or that night, and then one with her back. Neither warns, and the gift is approved with 2h of rest in place of 46h.
5. **Anyone at a terminal can give away anyone's shift,** and the taker isn't asked or told.

### What was tried, and was right
- The ticket's six cases, and a shift that starts while the server runs.
- About 74,000 requests over UDP on 400 random wards, against a model written for this review. They covered verdicts at every kind of revision, repeats, options, `FIND`'s pages, ties, UTC offsets, publishes and restarts.
- Empty, binary and oversized datagrams, the edge at 512 bytes, odd revisions and spacing, and IPv6.
- Roster files that are cut short, doubled or deeply nested, or have repeated, missing or misspelt keys, and times from year 0 to 9999. Each was refused, or its export published again.
- At the size limits, 120 requests at once, each gift sent twice, with the server killed in five rounds. All 300 gifts were made just once, and no approval was lost. Forty refused swaps at once were all answered, and held up a `STAFF` for 4 s. The slowest search, with skills chosen to be awkward, took 7.5 s.
- Data from two earlier builds, and a data folder that's reached by a link, replaced or removed while in use, or piped from `export` to `publish`.
- Each data file cut short or damaged. Lost swaps were reported, except when a killed server's journal was cut exactly at the end of a record, which looks like a crash before the next.

## 2027-01-09, a second review, at 0053fc0
This looked at what the first didn't: the terminal's own resending, a slow or failing disk, and publishing by the real clock. One bug was found, and the one above is still there. Each example starts from ward.json, freshly published, unless it says otherwise.

### Bug: one run of `ask` prints `REFUSED`, and makes the gift
The server stalls for 2.5 s, here by `kill -STOP` and then `kill -CONT`. Meanwhile two nurses each run `ask` once, on a network that loses and delays nothing.

| At | Request | `ask` prints |
|-|-|-|
| 0 s | `GIVE 1 fay sun-night eve` | **`REFUSED 1`**, with `obstacle nights: sun-night would put eve over the limit of 2 in a row`, and exits with 1 |
| 0.5 s | `GIVE 1 eve fri-night ann` | `APPROVED 2` |
| afterwards | `STAFF sun-night` | `OK 3`, with **`nurse eve as charge`** |

- **The right answer:** what Fay is told matches the roster. She's refused and keeps sun-night, or she's approved, or she's told to ask again (exit 75). README.md says that exit 1 is a no, and rule 4 in NOTES.md says that a refused swap changes nothing. The build from before the last ticket (4da47c3) prints the same refusal and leaves Fay on the shift, in 5 runs of 5.
- **What it did:** it told Fay no and gave her night to Eve, in 20 runs of 20. Eve doesn't know to come, and she's now the only nurse on it.

A slow disk does it too, with no signals. Make each sync take 1.5 s, and run `GIVE 1 ann mon-early cat` and `GIVE 1 cat thu-early fay` 0.2 s and 0.1 s before the two above. Fay got `REFUSED 3` and lost the shift in 5 runs of 5.

This is a case of the open question in NOTES.md, and of the first item for the owner above. It's listed as a bug because those speak of a copy that the network delays or someone records. Here nothing takes part but this program's own terminal and server.

### For the owner to decide
README.md allows each of these, and each was seen.

1. **Someone without the key can go on reading a nurse's shifts.** A `SHIFTS eve` datagram, recorded once and sent again from another address, is answered to that address. After a restart and a publish, the answer had the shift that was newly added. README.md says that nothing is encrypted, but this needs no further listening, and only a new key ends it.
2. **The week when the clocks go forward can count an extra shift.** With a limit of 40 hours, Ann works 07:00 to 15:00 from Monday 19 to Friday 23 March 2035, at +00:00. Giving her the next Monday's, at 07:00+01:00, is refused: `ann would work 48h in 7 days`. It starts 167 hours after the first, so this follows the rule, but by the ward's clock it's an ordinary week.
3. **A refusal can take longer than a lone terminal waits.** On a largest roster, with skills that a search picked to slow the matching, one refusal took 15 s, where README.md's worst is 9 s. `ask` gave up with `no answer, so check --server and WARD_KEY`, and cost the server 70 s of CPU. No real ward is likely to meet this, since graded or random skills at that size took 0.7 to 3 s.

### What was tried, and was right
- 1,600 edited files on 400 random wards with past, running and coming shifts, by the real clock. Their `loses` lines matched a model written from README.md, with and without `--anyway`, and a refused file changed nothing.
- 40 runs of the built server with writes or syncs failing, once or for good, under 48 rival gifts and copies at once, and then killed. No approval was lost, and no `STALE` was false.
- `publish` killed at each write and sync, which left the old roster or the new one, whole. Of four publishes at once, just one succeeded, in each of 100 rounds.
- 1,500 gifts on the largest roster, after which the server and its data each took under 80 MB. After 50,000 on ward.json and a kill, a request for revision 1 took 40 ms, and `publish` still knew which shifts had been given.
- Sixteen terminals searching at once on a largest roster, which were all answered within 4 s.
- Files with a byte order mark, CR LF or UTF-16, fractions, nulls, escaped keys and fractions of a second. A data folder that's mistyped or holds other files, a second server on one folder, and a server on every address.
- Names that begin with a dash. `ask` reads most as options, unless `--` comes before the request.
