# Can We Swap Shifts

This is a UDP server for nurses who want to trade shifts. It checks a swap against the ward's rest rules and the skills that each shift needs. Then it approves and saves the swap, or it explains the obstacle and lists the colleagues who could complete a three-way exchange. A nurse can also find someone to take a shift, and give it away.

If you're new here, read the next three sections. Everything after them is [reference](#reference).

## Run it

Run these commands in one shell, at the top of a fresh checkout. They build the program, choose a secret key for the ward, publish the sample roster and start the server. You'll also see a few log lines about the new data folder and backups.

    $ stet build
    $ export WARD_KEY=$(head -c 24 /dev/urandom | base64)
    $ tmp/main publish ward.json
    published revision 1
    $ tmp/main serve --listen 127.0.0.1:7400 &
    $ SERVER=$!
    listening on 127.0.0.1:7400

Every change to the roster gives it a new *revision*, and a request names the revision that the nurse last saw. Ann asks to swap her Monday for Gus's Tuesday. Gus can't take her shift, but Cat can, if Gus takes Cat's Thursday:

    $ tmp/main ask --server 127.0.0.1:7400 SWAP 1 ann mon-early gus tue-late
    REFUSED 1
    obstacle skills: mon-early needs iv, and nobody on it would be qualified
    option gus tue-late ann mon-early bob thu-early
    option gus tue-late ann mon-early cat thu-early
    option gus tue-late ann mon-early eve thu-early
    $ tmp/main ask --server 127.0.0.1:7400 SWAP 1 gus tue-late ann mon-early cat thu-early
    APPROVED 2
    move tue-late from gus to ann
    move mon-early from ann to cat
    move thu-early from cat to gus

Fay needs Wednesday off. Four colleagues could swap with her, and Eve could simply take it:

    $ tmp/main ask --server 127.0.0.1:7400 FIND fay wed-early
    OK 2
    swap ann tue-late
    swap bob tue-late
    swap dev tue-late
    give eve
    swap eve thu-early fri-night sat-night
    $ tmp/main ask --server 127.0.0.1:7400 GIVE 2 fay wed-early eve
    APPROVED 3
    move wed-early from fay to eve

When you've finished, stop the server:

    $ kill $SERVER
    $ wait $SERVER

To set up your own ward, put its nurses, shifts and rules in a copy of [ward.json](ward.json), and publish that to a new data folder with `--data FOLDER`. Give the server that flag too, and give each terminal the same `WARD_KEY`.

## What's proved

The compiler proves these for every roster and request. Here a gift counts as a swap, and the terms in italics are explained in the reference.

- **An approved swap is safe.** It hands over all of its shifts, and changes nothing else. Each of those shifts can have its roles filled, and whoever took it keeps the *rest rules*, wherever a week is taken to begin.
- **Nobody fills two roles.** When a shift's roles are filled, each has a different nurse, who is on that shift and has the skill. A shift is called short only if there's no way to fill them.
- **Each verdict is the right one.** A request is *stale* in just the four cases that the reference gives. Unless it's stale or a *repeat*, it's approved if it's *fair*, and is otherwise refused with at least one obstacle. Each obstacle, revision and warning in a verdict is true, and no warning is left out.
- **A yes or a no is final.** A request is approved just when its very handovers have been made for its revision, and no later copy changes anything. A no changes no shift, stands for every copy, and is held against no other request.
- **Suggestions would be approved.** That's so of all that a refusal's search or `FIND`'s lists, at that revision and time. Neither leaves out a colleague who could help, and `FIND` leaves out a colleague's swap only if it lists three others.
- **Publishing loses nothing unannounced.** Unless `--anyway` warns of a *lost duty*, a file takes no nurse off a coming shift that they were given, and puts none back on one that they gave away. It drops no shift that's recent by its own start or end, and its dropped shifts let no swap through that its rest rules would refuse with them listed. That holds even for a nurse who leaves and comes back.
- **A published roster is sound.** It named the current revision, and its list of breaches and shortages is true and complete. Its shifts have different names, are in order of their starts, and have only the ward's nurses on them. A refused roster changes nothing, and the current one is never refused at its own revision.
- **The saved record only grows.** Every change to the roster takes the next revision. No saved yes or no is changed or removed, and each new approval is the record of the swap that's saved with it.
- **The server saves before it answers.** It tells a `SWAP` yes or no only if what's saved already decides that, or if it has just saved a change that reported that verdict. It acts only on datagrams that passed the signature check, makes only the swap that it read, and never publishes a roster.
- **Judging can't crash.** Neither the check that a swap is fair nor either search can crash, unless memory or stack runs out.

## What's only tested

The proofs trust the *store*, which takes swaps one at a time and saves them, and they say nothing about how long a call takes. So a fair swap still gets `RETRY` if it can't be saved. Only tests show the following:

- The rules in the proofs are the ones that we meant. Verdicts, suggestions, warnings and lost duties are compared with a separate, plain model on random wards.
- Approved swaps and noes survive crashes, power losses, failing disks and races between terminals. A swap that's still being saved isn't refused when it's sent again.
- The server has each request judged by the current time, and sends back the verdict that was reached. It searches the right revision's roster and noes, and `FIND` gives that revision.
- `publish` goes by the current time and its `--anyway` flag, and lists exactly the lost duties, with their order and revisions. It refuses to drop one of two shifts at the same times.
- A roster is what its file says, an export reads back as the same roster, and data that was saved without each request's revision still shows its publishes.
- The searches choose the right shifts, list each colleague once and in order, and put six at most on a page.
- The signature check, parsing, the listings and the terminal work, replies have the right words in the right order, and nothing else crashes.

Some things are checked as the program runs. They are the form of names, the ranges of the rules, the size of a roster file, and that a roster read from disk is well formed. The store also checks its rules on revisions, approvals and noes at every change.

# Reference

## Commands

| Command | What it does |
|-|-|
| `publish [--anyway] FILE` | Replaces the roster, and warns of each breach and shortage in it |
| `export` | Prints the roster. With no data yet, that's a blank one at revision 0 |
| `serve --listen ADDRESS` | Answers the ward's terminals until it gets SIGTERM |
| `ask --server ADDRESS REQUEST` | Sends a request for up to ten seconds, and prints the reply |

The data is kept in `data`, or in `--data FOLDER`. While the server is using it, `export` and `publish` do nothing, and exit with 3. `ask` exits with 0 for a yes, 1 for a no, 2 for a bad setting, and 75 if the request should be sent again.

## The roster

[ward.json](ward.json) shows the format. A role is named for the skill that it needs, and is listed once for each nurse needed. Times may have any UTC offset. A name is 1 to 32 of `a-z 0-9 . - _`. A roster may have 200 nurses with 40 skills each, and 1,200 shifts with 40 staff and 40 roles each.

### The rest rules

| Rule | Meaning |
|-|-|
| `min_rest_hours` (0 to 744) | The least time between two of a nurse's shifts |
| `max_nights_in_a_row` (1 to 31) | The most nights in one run |
| `rest_after_nights_hours` (24 to 744) | The rest that's due between a night and a later day shift. Only a gap this long ends a run of nights, so one night off may not |
| `max_hours_in_7_days` (1 to 168, optional) | The most hours in a week. Without it, there's no limit |

A week begins at the start of any of a nurse's shifts, past ones included, and holds the whole of each that starts then or less than 168 hours later. That's so even when the clocks change, so when they go forward, it can hold the next week's first shift.

Only a shift that someone takes is judged, so a nurse who is over the limit can still give shifts away. If the shift breaks no other rest rule, a refusal gives the heaviest week that would hold it, rounded up to a minute:

    obstacle hours: eve would work 37h in 7 days with mon-early, and may work 29h

### Changing the roster

Stop the server, run `tmp/main export > next.json`, edit that, and `publish` it. Leave its `revision` alone, since a file for any other revision is refused. A roster may break the rules, as when someone is ill.

A *lost duty* is one of these that the current roster has and the file doesn't keep. `publish` refuses such a file, lists the duties on standard error, and exits with 1. If you mean to lose them, `--anyway` publishes the file, and prints each line as a warning.

| Line | The duty | To keep it, the file needs |
|-|-|-|
| `loses swap: cat was given mon-early at revision 2` | The nurse is on a shift that hasn't started, and a swap or a gift gave it to them | The nurse on a shift with the same name and start. Its end may change |
| `loses swap: ann gave away mon-early at revision 2` | A shift hasn't started, a swap or a gift took it from the nurse, and they aren't on it now | The nurse on no shift with the same name and start |
| `loses rest: ann worked last-night` | The nurse's shift is *recent*. It's running, or ended less than the longer of the file's two rests ago, or is an earlier night in the same run as such a night, or started less than 168 hours ago if the file has a limit on hours | The nurse on a shift with the same start, end and `night`, under any name |

That's so even for a nurse who has left, so keep them in `nurses` until their last duty is no longer recent. Nights that the file adds count toward a run, and two nights at the same times both have to stay. So do two days, while they count toward a limit on hours.

## The protocol

Each datagram is the text `SIGNATURE TAG BODY`. The tag is any name, and the reply repeats it. The signature is the HMAC-SHA256, in hex, of `request TAG BODY` or `reply TAG BODY`, keyed with the text of `WARD_KEY`. A request that's wrongly signed or over 512 bytes is ignored.

| Request | What it does |
|-|-|
| `SWAP revision nurse shift nurse shift [nurse shift]` | Each nurse hands their shift to the next, and the last to the first |
| `CHECK …` | Judges the same, and changes nothing |
| `GIVE revision nurse shift taker` | Hands one shift to the taker, and nothing comes back. It's judged, saved and repeated as a swap is, but a refusal has no options |
| `FIND nurse shift [from]` | Lists up to six colleagues who could take the shift, in order of name, and then `more from` if there are others. It changes nothing |
| `SHIFTS nurse [from-shift]` | Lists twelve coming shifts, and then `more from-shift` if there are others |
| `STAFF shift` | Lists who is on a shift, and in which role |

| Reply | What it means |
|-|-|
| `APPROVED revision` | The swap or gift is on disk, and gave this revision |
| `ALLOWED revision` | A `CHECK` passed at this revision, the current one |
| `REFUSED revision` | `obstacle` lines say why, of the roster at this revision, the current one. Each `option` can be sent after `SWAP revision` |
| `STALE revision` | The request is stale, and the roster is at this revision, so look again |
| `OK revision` | A listing follows, with times in UTC |
| `BAD reason` | The request is malformed, or is a `SHIFTS` or `STAFF` for an unknown name |
| `RETRY reason` | The swap or gift, or its no, may or may not be saved. As with no reply, send it again unchanged |

In a reply to `FIND`, `give cat` means that a `GIVE` to Cat would be approved. `swap cat wed-early thu-early` names up to three of Cat's shifts that would do for a two-way swap. Those that start nearest to the nurse's come first, and ties go to the earlier, and then by name. If the shift isn't the nurse's own to give, `FIND` is `REFUSED` as a swap would be.

### When a swap is fair

A swap or a gift is *fair* if all of these hold for each shift in it, on the current roster:

- It's the giver's own, and hasn't started.
- Its taker is one of the ward's nurses, isn't already on it, and would keep the rest rules.
- Its roles could then be filled.

### When a request is stale

A `SWAP`, `GIVE` or `CHECK` that names an earlier revision is judged as if it named the current one, however many swaps and gifts came between. It's *stale* in just these cases:

- A roster has been published since the revision that it names. The revision that the publish gave will still do.
- It names an earlier revision, and a nurse who would give up a shift isn't on that shift now.
- The roster hasn't reached its revision.
- It would be approved or allowed, but it has already been told no.

### Repeats

A *repeat* names the same revision and handovers as a request that was approved. It's never stale, and gets the same revision and `move` lines. It changes nothing, even if another swap or `--anyway` has undone the first. So to make the same swap a second time, name the current revision.

For each move in turn, a repeat warns if the giver is on a shift of that name now, and then if the taker isn't:

    APPROVED 2
    move mon-early from ann to cat
    warning ann is on mon-early again at revision 4
    warning cat is no longer on mon-early at revision 4

### A no stands

Once a `SWAP` or `GIVE` has been told `REFUSED` or `STALE`, no request with the same revision and handovers changes the roster, from any terminal, whoever is named first, and even after a crash. Such a *copy*, or a `CHECK` of it, is still refused if there's an obstacle, and is stale if there isn't. To ask again, name another revision.

A no is saved before it's given, and is kept for good. One that can't be saved gets `RETRY`. It takes no revision, and a no to a `CHECK` binds nothing.

A no for a future revision stands once that's reached. `FIND` and a refusal's options then leave that exchange out, until the next revision.

## Limits

- Any terminal with the key is trusted to have asked each nurse, so anyone at one can swap or give away anyone's shifts.
- Nothing is encrypted. A recorded `SHIFTS`, `STAFF` or `FIND` can be replayed until the key changes, and whoever sends it gets the current answer.
- When `--anyway` undoes a swap, nurses who don't ask again hear nothing, so tell them yourself.
- A swap or a gift is known by its shift's name, so reusing a name can bring up an old swap when you publish.
- A file is compared only with the current roster. So once `--anyway` has dropped or moved a shift that was given away, a later file can bring it back with its giver on it.
- The rest rules see only the shifts that are listed, and a file is checked by its own rules. So shifts that it drops stay forgotten if you later lengthen a rest or add a limit on hours.
- The slowest known search outlasts `ask`'s wait. On the largest rosters, terminals may also give up unanswered if several search for colleagues at once.
- A build won't open data that holds a kind of record which it doesn't know, such as a no, a swap's named revision or a limit on hours.
- Only a saved no stands. If you take over data that lacks its noes, publish once, which closes their revisions.

## Timings

These were measured on the largest roster, unless the row says otherwise.

| Job | Time |
|-|-|
| A swap | about 45 ms |
| A refusal's search for colleagues | 1 to 4 s |
| The same, with the most awkward skills that we tried | 15 s |
| The same, with 60 nurses and 270 shifts | 20 ms |
| `FIND`, if six colleagues can help | 10 to 70 ms |
| `FIND`, if nobody has the rest | up to 0.5 s |
| `FIND`, with every shift in one week and nobody able to help | up to 1.1 s, about as long as a refusal's search with the same skills |

Two costs grow with use. A request for an earlier revision takes about 1 ms more for each 1,000 swaps since. And 50,000 noes take 5 MB of disk, and add 30 ms to a search or a refusal while their revision is the current one.
