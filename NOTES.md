# Notes

## Open questions
- **Who confirms that each nurse agrees?** The brief doesn't say. The server trusts any terminal that has the ward's key to have asked them, so anyone at a terminal can swap anyone's shifts.
- **What ends a run of nights?** We take it to be a full recovery rest (`rest_after_nights_hours`). So one night off doesn't start a new run unless the gap is that long.
- **Where does the roster come from?** A manager publishes a file while the server is stopped. It may break rules, since real rosters do when someone is ill, and publishing warns of each.
- **Should publishing check what a file leaves out?** It trusts any file that names the current revision. An old file with its revision edited undoes swaps without a warning, and their repeats are still told APPROVED. A file without last night's shift lets its nurse swap onto this morning's. We could warn of both, or refuse the file.
- **Should a no be final?** Only approvals are saved, and a request doesn't expire. So a copy that's delayed or replayed is judged afresh, and may be approved: after STALE, if it named a future revision and the roster has reached it, or after REFUSED, if the clock is set back to before the shift's start. Stopping that needs saved refusals, or an expiry time in the protocol.
- **Must the largest rosters get an immediate answer?** With 40 staff on each of 1,200 shifts, the search for colleagues takes seconds, and each copy that a terminal sends starts another. If several terminals search at once, some give up unanswered. We could lower the limits, or make the search faster.

## What must always hold
1. One nurse never fills two required roles at once, and nobody fills a role without its skill.
2. An approved swap leaves every shift that it changes with all of its required roles filled.
3. An approved swap never puts a nurse on a shift without the configured rest, or in too long a run of nights.
4. An approved swap changes all of its shifts together, and nothing else. A refused one changes nothing.
5. Receiving the same request twice never swaps the shifts back.
6. A swap that was approved isn't lost, by a crash or by publishing an older roster.
7. A suggested three-way exchange would be approved, and no colleague who could complete one is left out.
8. A request is told APPROVED only if its very handovers were made, at the revision that it names.
9. A fair swap at the current revision is never refused, and every obstacle that a refusal gives is real.
10. A roster's shifts have different names, are in order of their starts, and have only the ward's nurses on them.
11. A `SWAP` isn't told REFUSED if an earlier copy of it is saved, or may yet be.

## Other rules
- Any change makes every earlier revision stale, even for a swap of other shifts.
- A repeat is a request with the same revision and handovers, whichever terminal sends it and whoever is named first.
- Whether a shift has started is judged when the store takes up a `SWAP`, and not when the swap reaches the disk.
- A `SWAP` at the current revision waits for earlier swaps to be saved, even if it's then refused. So while the disk is failing, it may get RETRY instead. `CHECK` doesn't wait.
- Everyone in an exchange gives one shift and takes one. A shift can't just be given away.
- A breach that's already in the roster blocks a swap only if it involves a shift that someone takes. So a short-staffed shift can be swapped only if that fills its roles.
- A refusal gives at most one rest breach for each nurse, and one shortage for each shift.
- Colleagues are suggested only for a two-way swap of the nurses' own, coming shifts. Each is listed once, in order of name, giving up the shift that starts nearest to the one they'd take (the earlier, in a tie).
- Roles aren't saved. They're matched afresh, so a swap can change the roles of others on its shifts.
