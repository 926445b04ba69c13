# Notes

## Open questions
- **Are these two refusals wanted?** The owner's definition of a recent duty lets both files through, but each would then break rule 13, so they're refused:
  - A file that adds a recent night for a nurse, and drops their earlier nights in its run.
  - A file that drops one of two recent nights that a nurse is on at the very same times.

## What must always hold
1. One nurse never fills two required roles at once, and nobody fills a role without its skill.
2. An approved swap leaves every shift that it changes with all of its required roles filled.
3. An approved swap never puts a nurse on a shift without the configured rest, or in too long a run of nights.
4. An approved swap changes all of its shifts together, and nothing else. A refused one changes nothing.
5. Receiving the same request twice never swaps the shifts back.
6. A swap that was approved isn't lost by a crash. Without `--anyway`, publishing never takes from a nurse a coming shift that a swap gave them.
7. A suggested three-way exchange would be approved, and no colleague who could complete one is left out.
8. A request is told APPROVED only if its very handovers were made, at the revision that it names.
9. A fair swap at the current revision is never refused, and every obstacle that a refusal gives is real.
10. A roster's shifts have different names, are in order of their starts, and have only the ward's nurses on them.
11. A `SWAP` isn't told REFUSED if an earlier copy of it is saved, or may yet be.
12. A refused file changes nothing, and an unedited export always publishes.
13. Without `--anyway`, dropping past shifts from the file never lets a swap through that the rest rules would refuse with those shifts listed.

## Other rules
- Terminals with the key are trusted to have asked each nurse.
- A full recovery rest ends a run of nights, so one night off doesn't unless the gap is that long.
- A published roster may break rules, with warnings.
- A no isn't saved, so a later copy is judged afresh. A repeat of an approved swap still gets APPROVED, even after `--anyway` undid it.
- The size limits and the search times in README.md are accepted as they are.
- A bad roster or a wrong revision is refused before any lost duty is looked for, with or without `--anyway`.
- Lost duties are listed in order of the shift's start, then its name, then the nurse's name. A lost swap gives the revision of the latest swap that handed that nurse a shift of that name.
- Any change makes every earlier revision stale, even for a swap of other shifts.
- A repeat is a request with the same revision and handovers, whichever terminal sends it and whoever is named first.
- Whether a shift has started is judged when the store takes up a `SWAP`, and not when the swap reaches the disk.
- A `SWAP` at the current revision waits for earlier swaps to be saved, even if it's then refused. So while the disk is failing, it may get RETRY instead. `CHECK` doesn't wait.
- Everyone in an exchange gives one shift and takes one. A shift can't just be given away.
- A breach that's already in the roster blocks a swap only if it involves a shift that someone takes. So a short-staffed shift can be swapped only if that fills its roles.
- A refusal gives at most one rest breach for each nurse, and one shortage for each shift.
- Colleagues are suggested only for a two-way swap of the nurses' own, coming shifts. Each is listed once, in order of name, giving up the shift that starts nearest to the one they'd take (the earlier, in a tie).
- Roles aren't saved. They're matched afresh, so a swap can change the roles of others on its shifts.
