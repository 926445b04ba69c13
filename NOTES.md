# Notes

## What must always hold
Each rule for a swap holds for a gift too, and each rule for `SWAP` holds for `GIVE`.

### Swaps
1. One nurse never fills two required roles at once, and nobody fills a role without its skill.
2. Whatever revision it names, an approved swap keeps the ward's rules on the roster that it leaves. Every shift that it changes has all of its required roles filled. Nobody takes a shift without the configured rest, in too long a run of nights, or in a week that's then over the limit on hours.
3. An approved swap changes all of its shifts together, and nothing else, and isn't lost by a crash. A refused one changes no shift, and takes no revision.
4. A fair swap that names any revision from the latest publish to the current one is never refused, and is stale only if a copy of it was told no. Every obstacle that a refusal gives is real.
5. No shift changes hands for a request that names a revision from before the latest publish.
6. All that `FIND` or a refusal's options list would be approved at that revision and time, so they leave out an exchange that was told no for it. They leave out no colleague who could help with one that would be approved.

### Repeats and noes
7. Receiving the same request twice never swaps the shifts back. So a repeat changes nothing, even if its nurses are on their old shifts again, and it always warns a giver who is.
8. A request is told APPROVED only if its very handovers were made, for a request that named the same revision.
9. A `SWAP` isn't told REFUSED if an earlier copy of it has been made, or may yet be. Once it has been told REFUSED or STALE, no request with the same revision and handovers changes the roster.

### Publishing
10. A roster's shifts have different names, are in order of their starts, and have only the ward's nurses on them.
11. A refused file changes nothing, and an unedited export always publishes.
12. Without `--anyway`, publishing never takes from a nurse a coming shift that a swap gave them.
13. Without `--anyway`, publishing never puts a nurse back on a coming shift that they gave away. A giver is remembered only while a shift with that name and start is in the current roster.
14. Without `--anyway`, publishing never forgets anyone's recent duty, even if they've left the ward. Nor does dropping past shifts ever let a swap through that the rest rules would refuse with those shifts listed.

## Other rules

### Judging a swap
- Whether a shift has started is judged when the store takes up a `SWAP` or `GIVE`, and not when the swap reaches the disk.
- A breach that's already in the roster blocks a swap only if it involves a shift that someone takes. So a short-staffed shift can be swapped only if that fills its roles.
- A refusal gives at most one rest breach for each nurse, and one shortage for each shift.
- A gift of the wrong shift to an unknown taker gets both obstacles, the giver's first.
- Roles aren't saved. They're matched afresh, so a swap can change the roles of others on its shifts.

### Finding colleagues
- A refusal suggests colleagues only for a two-way swap of the nurses' own, coming shifts. Each is listed once, in order of name, giving up the shift that starts nearest to the one they'd take (the earlier, in a tie).
- The `from` of a `FIND` needn't be a nurse's name, but has to have the form of one. Names are in ASCII order, so `h10` comes before `h2`.

### Repeats and noes
- A request is a repeat whichever terminal sends it and whoever is named first, and a `CHECK` can be one too. The revision at which the swap was made doesn't count.
- A repeat's moves and warnings are in the order that it names its nurses, which may not be the first request's.
- A gift and a swap that share a handover are different requests. Neither is a repeat of the other, and a no to one doesn't bind the other.
- RETRY and BAD aren't a no.
- A `SWAP` or `GIVE` waits for earlier ones to be saved, and then for its own yes or no to be. These don't wait: a repeat, a copy of a no that's saved, a request from before the latest publish, a `CHECK` and a `FIND`.

### Publishing
- `max_hours_in_7_days` may be left out, but a `null` there is a bad roster.
- A bad roster or a wrong revision is refused before any lost duty is looked for, with or without `--anyway`.
- Lost duties are listed in order of the shift's start, then its name, then the nurse's name. A lost swap gives the revision of the latest swap that handed that nurse a shift of that name, or for a giver who is put back, that took one from them.
- A night that's recent only because of the limit on hours doesn't make the earlier nights of its run recent.
