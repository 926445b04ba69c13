# Notes

## Open questions
- **Should `FIND` and a refusal's options list an exchange that was told no before its revision was reached?** It's fair, but it would get STALE at that revision, so they leave it out, to keep rules 7 and 15. The nurse could still ask for it by naming an earlier revision, unless the current one is a publish's. Then they have to wait for the roster's next change.
- **Should a giver be remembered once `--anyway` has dropped or moved their shift?** A file is compared with the current roster, since a swap doesn't record its shift's start. So a later file that brings that shift back, with the giver on it, is taken for a new shift with an old name, and isn't refused.

## What must always hold
Each rule for a swap holds for a gift too, and each rule for `SWAP` holds for `GIVE`.

1. One nurse never fills two required roles at once, and nobody fills a role without its skill.
2. An approved swap leaves every shift that it changes with all of its required roles filled.
3. An approved swap never puts a nurse on a shift without the configured rest, or in too long a run of nights.
4. An approved swap changes all of its shifts together, and nothing else. A refused one changes no shift, and takes no revision.
5. Receiving the same request twice never swaps the shifts back. So a repeat changes nothing, even if its nurses are on their old shifts again.
6. A swap that was approved isn't lost by a crash. Without `--anyway`, publishing never takes from a nurse a coming shift that a swap gave them.
7. A suggested three-way exchange would be approved, and no colleague who could complete one is left out.
8. A request is told APPROVED only if its very handovers were made, for a request that named the same revision.
9. A fair swap that names any revision from the latest publish to the current one is never refused, and is stale only if a copy of it was told no. Every obstacle that a refusal gives is real.
10. A roster's shifts have different names, are in order of their starts, and have only the ward's nurses on them.
11. A `SWAP` isn't told REFUSED if an earlier copy of it is saved, or may yet be.
12. A refused file changes nothing, and an unedited export always publishes.
13. Without `--anyway`, dropping past shifts from the file never lets a swap through that the rest rules would refuse with those shifts listed.
14. No approved swap leaves a nurse over the limit on hours in a week that holds the shift that they took.
15. All that `FIND` lists would be approved at that revision and time, and its pages leave out no colleague who could help.
16. Whatever revision it names, an approved swap keeps the rest rules and fills its shifts' roles, on the roster that it leaves.
17. No shift changes hands for a request that names a revision from before the latest publish.
18. Once a `SWAP` has been told REFUSED or STALE, no request with the same revision and handovers changes the roster.
19. A repeat always warns a giver who is on the shift again.
20. Without `--anyway`, publishing never puts a nurse back on a coming shift that they gave away.
21. Without `--anyway`, publishing never forgets anyone's recent duty, even if they've left the ward.

## Other rules
- Terminals with the key are trusted to have asked each nurse.
- A full recovery rest ends a run of nights, so one night off doesn't unless the gap is that long.
- A published roster may break rules, with warnings.
- A repeat's moves and warnings are in the order that it names its nurses, which may not be the first request's. If its shift is gone from the roster, its taker is no longer on it.
- The size limits and the search times in README.md are accepted as they are.
- A bad roster or a wrong revision is refused before any lost duty is looked for, with or without `--anyway`.
- Lost duties are listed in order of the shift's start, then its name, then the nurse's name. A lost swap gives the revision of the latest swap that handed that nurse a shift of that name, or for a giver who is put back, that took one from them.
- A request for an earlier revision is judged on the current roster, unless it's a repeat, a roster has been published since, or one of its givers isn't on their shift now. It doesn't matter who was on the shift at the revision that it names, and a shift that has started is refused, not stale.
- A repeat is a request that names the same revision and handovers as an approved one, whichever terminal sends it and whoever is named first. The revision at which the swap was made doesn't count, and a `CHECK` can be a repeat too. A gift is never a repeat of a swap that has the same handover, nor that swap of the gift.
- Whether a shift has started is judged when the store takes up a `SWAP` or `GIVE`, and not when the swap reaches the disk.
- A `SWAP` or `GIVE` waits for earlier ones to be saved, and then for its own yes or no to be. So while the disk is failing, it may get RETRY instead. These don't wait: a repeat, a copy of a no that's saved, a request from before the latest publish, a `CHECK` and a `FIND`.
- RETRY and BAD aren't a no, but a no may have been saved for a request that got RETRY or no reply. A no to a gift doesn't bind a swap that has the same handover, nor the other way round.
- A gift of the wrong shift to an unknown taker gets both obstacles, the giver's first.
- A breach that's already in the roster blocks a swap only if it involves a shift that someone takes. So a short-staffed shift can be swapped only if that fills its roles.
- A refusal gives at most one rest breach for each nurse, and one shortage for each shift.
- `max_hours_in_7_days` may be left out, but a `null` there is a bad roster.
- A night that's recent only because of the limit on hours doesn't make the earlier nights of its run recent.
- The `from` of a `FIND` needn't be a nurse's name, but has to have the form of one. Names are in ASCII order, so `h10` comes before `h2`.
- A refusal suggests colleagues only for a two-way swap of the nurses' own, coming shifts. Each is listed once, in order of name, giving up the shift that starts nearest to the one they'd take (the earlier, in a tie).
- Roles aren't saved. They're matched afresh, so a swap can change the roles of others on its shifts.
