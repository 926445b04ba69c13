# Can We Swap Shifts

A UDP server that checks a swap of nursing shifts against a ward's rest rules and required skills. It approves and saves the swap, or explains the obstacle and lists the colleagues who could complete a three-way exchange. A nurse can also find someone to take a shift, and give it away.

## Try it

    stet build
    export WARD_KEY=$(head -c 24 /dev/urandom | base64)
    tmp/main publish ward.json
    tmp/main serve --listen 127.0.0.1:7400 &

Gus can't take Ann's Monday, but Cat can, if Gus takes Cat's Thursday:

    $ tmp/main ask --server 127.0.0.1:7400 SWAP 1 ann mon-early gus tue-late
    REFUSED 1
    obstacle skills: mon-early needs iv, and nobody on it would be qualified
    option gus tue-late ann mon-early bob thu-early
    option gus tue-late ann mon-early cat thu-early
    option gus tue-late ann mon-early eve thu-early
    $ tmp/main ask --server 127.0.0.1:7400 SWAP 1 gus tue-late ann mon-early cat thu-early
    APPROVED 2
    move tue-late from gus to ann
    move mon-early from ann to cat
    move thu-early from cat to gus
    $ tmp/main ask --server 127.0.0.1:7400 STAFF mon-early
    OK 2
    shift mon-early 2035-01-01T07:00:00Z 2035-01-01T15:00:00Z day
    nurse cat as iv
    nurse dev as charge

Fay needs Wednesday off. Four colleagues could swap with her, and Eve could simply take it:

    $ tmp/main ask --server 127.0.0.1:7400 FIND fay wed-early
    OK 2
    swap ann tue-late
    swap bob tue-late
    swap dev tue-late
    give eve
    swap eve thu-early fri-night sat-night
    $ tmp/main ask --server 127.0.0.1:7400 GIVE 2 fay wed-early eve
    APPROVED 3
    move wed-early from fay to eve

`ask` tries for ten seconds. It exits with 0 for a yes, 1 for a no, 2 for a bad setting, and 75 if the request should be sent again.

## The roster

[ward.json](ward.json) shows the format. A role is named for the skill that it needs, and is listed once for each nurse needed. Times may have any UTC offset.

| Rule | Meaning |
|-|-|
| `min_rest_hours` (0 to 744) | The least time between two of a nurse's shifts |
| `max_nights_in_a_row` (1 to 31) | The most nights in one run |
| `rest_after_nights_hours` (24 to 744) | The gap between nights that ends a run, and the rest that's due between a night and a later day shift |
| `max_hours_in_7_days` (1 to 168, optional) | The most hours in a week. Without it, there's no limit |

These are the *rest rules*. A week begins at the start of any of a nurse's shifts, past ones included, and holds the whole of each that starts then or less than 168 hours later. Only a shift that someone takes is judged, so a nurse who is over the limit can still give shifts away. If the shift breaks no other rest rule, a refusal gives the heaviest week that would hold it, rounded up to a minute:

    obstacle hours: eve would work 37h in 7 days with mon-early, and may work 29h

To change the roster, stop the server, run `tmp/main export > next.json`, edit that, and `publish` it. Leave its `revision` alone, since a file for any other revision is refused. A roster may break the rules, as when someone is ill, and publishing warns of each breach and shortage. The data is kept in `data`, or in `--data FOLDER`. While the server is using it, `export` and `publish` do nothing, and exit with 3.

`publish` refuses a file that loses any of these from the current roster. It changes nothing, lists them on standard error, and exits with 1.

| Line | The duty | To keep it, the file needs |
|-|-|-|
| `loses swap: cat was given mon-early at revision 2` | The nurse is on a shift that hasn't started, and a swap or a gift gave it to them | The nurse on a shift with the same name and start |
| `loses swap: ann gave away mon-early at revision 2` | A shift hasn't started, a swap or a gift took it from the nurse, and they aren't on it now | The nurse on no shift with the same name and start |
| `loses rest: ann worked last-night` | The nurse's shift is running, or ended less than the longer of the file's two rests ago, or is an earlier night in the same run as such a night, or started less than 168 hours ago if the file has a limit on hours | The nurse on a shift with the same start, end and `night`, under any name |

That's so even for a nurse who has left, so keep them in `nurses` until their last duty is no longer recent. Nights that the file adds count toward a run, and two nights at the same times both have to stay. So do two days, while they count toward a limit on hours. If you mean to lose a duty, `publish --anyway FILE` publishes, and prints each of those lines as a warning.

A roster may have 200 nurses with 40 skills each, and 1,200 shifts with 40 staff and 40 roles each. At that size a swap took about 45 ms, and a search for colleagues took 1 to 4 s, or 15 s with the most awkward skills that we tried. With 60 nurses and 270 shifts, a search took 20 ms. A request for an earlier revision took about 1 ms more for each 1,000 swaps since. At the largest size, `FIND` took 10 to 70 ms if six colleagues could help, and up to 0.5 s if nobody had the rest. With every shift in one week and nobody able to help, it took up to 1.1 s, about as long as a search for colleagues with the same skills. A name is 1 to 32 of `a-z 0-9 . - _`.

## Limits

- Any terminal with the key is trusted to have asked each nurse, so anyone at one can swap or give away anyone's shifts.
- Only a full recovery rest ends a run of nights. One night off doesn't, unless the gap is that long.
- A swap or a gift is known by its shift's name, so reusing a name can bring up an old swap when you publish.
- The rest rules see only the shifts that are listed, and a file is checked by its own rules. So shifts that it drops stay forgotten if you later lengthen a rest or add a limit on hours.
- A file is compared only with the current roster. So once `--anyway` has dropped or moved a shift that was given away, a later file can bring it back with its giver on it.
- A no for a future revision stands once that's reached. `FIND` and a refusal's options then leave that exchange out, until the next revision.
- Each no is kept for good. 50,000 took 5 MB of disk, and added 30 ms to a search or a refusal while their revision was the current one. A no from an earlier build wasn't saved, so it stands only once a publish has closed its revision.
- A repeat of an approved swap or gift gets `APPROVED`, with warnings, even after `--anyway` undid it, and doesn't redo it. Nurses who don't ask again hear nothing, so tell them yourself.
- A recorded listing request (`SHIFTS`, `STAFF` or `FIND`) can be replayed until the key changes, and whoever sends it gets the current answer.
- A week is 168 hours, even when the clocks change. So when they go forward, it can hold the next week's first shift.
- The slowest known search outlasts a terminal's wait: it took 15 s, and `ask` waits for ten. On the largest rosters, terminals may also give up unanswered if several search for colleagues at once.
- Once this build has saved a no, an earlier build won't open the data. Nor will one from before earlier revisions were accepted, once a swap or a gift has been saved, or one from before the limit on hours, once a limit has.

## The protocol

Each datagram is the text `SIGNATURE TAG BODY`. The tag is any name, and the reply repeats it. The signature is the HMAC-SHA256, in hex, of `request TAG BODY` or `reply TAG BODY`, keyed with the text of `WARD_KEY`. A request that's wrongly signed or over 512 bytes is ignored. Nothing is encrypted.

| Request | Does |
|-|-|
| `SWAP revision nurse shift nurse shift [nurse shift]` | Each nurse hands their shift to the next, and the last to the first |
| `CHECK …` | Judges the same, and changes nothing |
| `GIVE revision nurse shift taker` | Hands one shift to the taker, and nothing comes back. It's judged, saved and repeated as a swap is, but a refusal has no options |
| `FIND nurse shift [from]` | Lists up to six colleagues who could take the shift, in order of name, and then `more from` if there are others. It changes nothing |
| `SHIFTS nurse [from-shift]` | Lists twelve coming shifts, and then `more from-shift` if there are others |
| `STAFF shift` | Lists who is on a shift, and in which role |

| Reply | Means |
|-|-|
| `APPROVED revision` | The swap or gift is on disk, and gave this revision. A repeat gets the same revision and `move` lines, and then a `warning` for whatever is no longer so |
| `ALLOWED revision` | A `CHECK` passed at this revision, the current one |
| `REFUSED revision` | `obstacle` lines say why, of the roster at this revision, the current one. Each `option` can be sent after `SWAP revision` |
| `STALE revision` | The request is out of date or has already been told no, and the roster is at this revision, so look again |
| `OK revision` | A listing follows, with times in UTC |
| `BAD reason` | The request is malformed, or is a `SHIFTS` or `STAFF` for an unknown name |
| `RETRY reason` | The swap or gift, or its no, may or may not be saved. As with no reply, send it again unchanged |

In a reply to `FIND`, `give cat` means that a `GIVE` to Cat would be approved. `swap cat wed-early thu-early` names up to three of Cat's shifts that would do for a two-way swap. Those that start nearest to the nurse's come first, and ties go to the earlier, and then by name. If the shift isn't the nurse's own to give, `FIND` is `REFUSED` as a swap would be.

### When a request is stale

A `SWAP`, `GIVE` or `CHECK` that names an earlier revision is judged as if it named the current one, however many swaps and gifts came between. It's stale only if:

- A roster has been published since the revision that it names. The revision that the publish gave is recent enough.
- It names an earlier revision, and a nurse who would give up a shift isn't on that shift now.
- The roster hasn't reached its revision.
- It would be approved or allowed, but it has already been told no.

A *repeat* names the same revision and handovers as a request that was approved. It's never stale, and changes nothing, even if the shifts have since gone back. So to make the same swap a second time, name the current revision. For each move in turn, a repeat warns if the giver is on a shift of that name now, and then if the taker isn't:

    APPROVED 2
    move mon-early from ann to cat
    warning ann is on mon-early again at revision 4
    warning cat is no longer on mon-early at revision 4

### A no stands

Once a `SWAP` or `GIVE` has been told `REFUSED` or `STALE`, no request with the same revision and handovers changes the roster, from any terminal, whoever is named first, and even after a crash. Such a *copy*, or a `CHECK` of it, is still refused if there's an obstacle, and is stale if there isn't. To ask again, name another revision.

A no is saved before it's given, and one that can't be saved gets `RETRY`. It takes no revision. A no to a `CHECK` binds nothing.

## What's proved

From here on, a gift counts as a swap with one handover, and `GIVE` as a `SWAP`. A swap is *fair* if all of these hold for each shift in it:

- It's the giver's own, and hasn't started.
- Its taker is one of the ward's nurses, isn't already on it, and would keep the rest rules.
- Its roles could then be filled.

Judging and making a swap:

- Unless it's a repeat or stale, a swap is approved if it's fair on the current roster, whatever revision it names. Otherwise it's refused with at least one obstacle, and each obstacle is true, down to the shifts, hours and nurses that it names.
- An approved swap hands over all of its shifts, and leaves the rest of the roster as it was. A refused or stale one changes nothing, except that its no is recorded.
- After an approved swap, each changed shift can have its roles filled. Each nurse has the configured rest around the shift that they took, and it isn't part of too long a run of nights.
- No approved swap leaves a nurse over the limit on hours in a week that holds the shift that they took. That's so wherever the week is taken to begin, counting the whole of each shift that starts in it.
- When a shift's roles are filled, each has a different nurse, who is on that shift and has the skill. A shift is called short only if there's no way to fill them.
- Each suggested exchange is fair and hasn't been told no for that revision, and so would be approved at that revision and time. Every colleague who could complete a refused two-way swap with such an exchange is suggested.
- Each gift and swap that `FIND`'s search lists is fair, and hasn't been told no for that revision. Its pages leave out no colleague who could help in such a way, and leave out a colleague's swap only if they list three others.
- The check that a swap is fair can't crash, unless memory or stack runs out. Nor can the search for suggestions, or `FIND`'s.

Repeats and saved data:

- No shift changes hands for a request that names a revision from before the latest publish, or one that the roster hasn't reached.
- A request that isn't a repeat is stale in just the four cases above. A verdict of allowed, refused or stale gives the current revision.
- A request is approved if, and only if, its very handovers have been made, for it or for an earlier request that named the same revision. The verdict gives the revision that resulted.
- Once a request is approved, each later copy is approved and changes nothing, whatever is swapped or published.
- Each approval's verdict warns of every giver who is on a shift of that name now, and every taker who isn't, with the current revision. It has no other warnings.
- Once a swap is refused or stale, no copy of it is approved or changes the roster, whatever is swapped or published. That no is held against no other request.
- Every change to the roster takes the next revision. Nothing that's saved of a yes or a no is changed or removed, and each new approval is the record of the swap that's saved with it.
- A roster is published only if it names the current revision. Its list of breaches and shortages has every duty that breaks a rest rule and every shift that's short, and nothing untrue.
- A roster's shifts have different names, are in order of their starts, and have only the ward's nurses on them.

Publishing:

- Unless `--anyway` warns of a lost duty, publishing takes from no nurse a coming shift that a swap gave them. They stay on a shift of that name and start. Its end may change.
- Unless `--anyway` warns of a lost duty, publishing puts no nurse back on one of the current roster's coming shifts that a swap took from them, as known by its name and start.
- Unless `--anyway` warns of a lost duty, a file drops nobody's shift that's running, that ended less than either of its rests ago, or that started less than 168 hours ago if it has a limit on hours. That includes nurses who have left.
- Unless `--anyway` warns of a lost duty, the past shifts that a file drops let no swap through that its rest rules would refuse with them listed, even for a nurse who leaves and comes back. A nurse's shift counts as dropped if the file has them on none with the same start, end and `night`.
- A refused roster changes nothing. The current roster, at the current revision, is never refused.

The server, whose *store* takes swaps one at a time and saves them:

- It acts only on a datagram that passed the signature check. It makes a swap only for a request that was read as that `SWAP`, and never publishes a roster.
- It answers a swap with `APPROVED` only if the store already held that approval, or has just saved a change that reported one.
- It answers a `SWAP` with `REFUSED` or `STALE` only if the store has just saved a change that reported that verdict, or already held a no for it, or its revision is from before the latest publish.

### Where the proofs stop

The proofs take the store's word for what it holds and what it has saved, and they say nothing about how long a call takes. A fair swap still gets `RETRY` if it can't be saved. These are only tested:

- That the rules in the claims are the ones that we meant. Verdicts for any revision, suggestions, `FIND`'s pages and warnings are compared with a separate, plain model on random wards.
- That the server has each `SWAP` and `CHECK` judged as above, and that the verdict which it reports and sends back is the one that was reached.
- That the server judges by the current time, so that a shift that has started can't be swapped, listed or suggested.
- That approved swaps and noes survive crashes, power losses, failing disks and races between terminals, and that a swap which is still being saved isn't refused when it's sent again.
- That a refusal's options are looked for on the roster that it was judged on, that they and `FIND` go by the noes for that revision, and that data from an earlier build shows where its publishes were.
- That `publish` goes by the current time and the `--anyway` flag, and that an export reads back as the same roster.
- Exactly which duties a file loses, with their order and revisions, and that dropping one of two shifts at the same times is refused. The lines are compared with the plain model.
- Which shift each colleague is asked for, and that each is listed once and in order. For `FIND`, which three shifts are named and in what order, that a page has six colleagues at most, and that the reply gives the revision that was searched.
- That nothing else crashes, such as the search for a repeat.
- The signature check, parsing, the text of replies and warnings, the order of a repeat's warnings, the listings, the terminal, and that a roster is what its file says.

These are checked as the program runs: the form of names, the ranges of the rules, the limits on a roster file's size, and that a roster read from disk is well formed. The store also checks its rules on revisions and on keeping approvals and noes at every change.
