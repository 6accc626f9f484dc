# Anonymous Floor Plan Contest

This HTTP service runs a design competition, such as a town's for a new school. The organizer announces a
brief, which lists the rooms that the building needs, and architects enter floor plans, which stay sealed
until closing. The service then measures every plan against the brief. The jurors read the reports under
code numbers, and vote entries out in rounds. The authors' names are revealed only once the jury has
signed its ranking.

## Running a competition
Build the server and start it. It serves http://127.0.0.1:8080 and saves its data in data/, unless you
set `HOST`, `PORT` or `DATA`.

    stet build
    tmp/main

Then run this in a second terminal, in the same folder. It takes a whole competition to its results in
about ten seconds. It signs up four members, so to run it again, start the server on an empty data folder.

```sh
field() { python3 -c "import json, sys; print(json.load(sys.stdin)['$1'])"; }
join() { curl -s 127.0.0.1:8080/join --json "{\"name\": \"$1\", \"password\": \"a long password\"}" | field token; }
as() { curl -s -H "Authorization: Bearer $1" -X "$2" "127.0.0.1:8080$3" ${4:+--json "$4"}; }
town=$(join town) jo=$(join jo) ann=$(join ann) bo=$(join bo)

# The town announces a competition that closes in eight seconds, with Jo as its only juror.
closes=$(date -u -d '+8 seconds' +%FT%TZ)
c=/competitions/$(as $town POST /competitions "{\"title\": \"New school\", \"closes_at\": \"$closes\",
  \"jurors\": [\"jo\"], \"brief\": $(cat example/brief.json)}" | field id)

# Ann and Bo enter the same plan, and each gets a code.
anns=$(as $ann PUT $c/entry "{\"author\": \"Ann & Co\", \"plan\": $(cat example/plan.json)}" | field code)
bos=$(as $bo PUT $c/entry "{\"author\": \"Studio Bo\", \"plan\": $(cat example/plan.json)}" | field code)
echo "codes: $anns $bos"

# After closing, Jo reads the reports, votes Bo's entry out and signs. Then any member can read the results.
sleep 10
echo "reports: $(as $jo GET $c/reports)"
as $jo PUT $c/rounds/1/ballot "{\"against\": [$bos]}"
as $jo POST $c/signatures
echo "results: $(as $bo GET $c/results)"
```

It prints three lines, with other codes each time. The reports, which are cut short here, name nobody, and
the results put Ann & Co first.

    codes: 204817 731562
    reports: {"reports":[{"code":204817,"passed":true,"admissible":false,"fault_count":0,"total_area":2880000,…},{"code":731562,…}]}
    results: {"signed_by":["jo"],"ranking":[{"place":1,"code":204817,"author":"Ann & Co","member":"ann","admitted":false},{"place":2,"code":731562,"author":"Studio Bo","member":"bo","admitted":false}],"not_passed":[]}

## What goes into a brief and a plan
Lengths are whole centimeters and areas are square centimeters, so 56 m² is 560000.

A **brief**, such as [example/brief.json](example/brief.json), gives three lengths: `max_walk`,
`stair_length` and `daylight_clearance`. Its `rooms` has a requirement for each kind of room. A requirement
has a `name` and a `min_area`, and may have a `count` (1 if it's left out), a `max_area`, a `min_daylight`
and a list `next_to`.

A **plan**, such as [example/plan.json](example/plan.json), lists its `rooms`, `doors` and `stairs`. Each of
those has a `floor`, an `x` and a `y`. A room is a rectangle with a `width` to the east and a `depth` to
the north, and may name the `requirement` that it's for. A door may have a `kind`.

Measuring a plan gives a **report**, which names rooms, doors and stairs by their positions in the plan,
from 0. A plan passes if it has no faults.

| A plan has | Or else the fault is |
|-|-|
| **Rooms** that may touch but not overlap. (`x`, `y`) is the south-west corner, and floor 0 is the ground | `overlap` |
| **Doors**, each a point in a wall and not at a corner. An `inner` one (the default) joins two rooms. An `entrance` or an `exit` is on the ground floor, and leads outside and not into a closed courtyard | `misplaced_door` |
| **Stairs**, each a point that's inside a room on its `floor` and on the next one up | `misplaced_stair` |
| A way into every room from an entrance. An `exit` is only a way out | `unreachable` |
| A **walk** of at most `max_walk` from every spot to an entrance or an exit. Walks run parallel to the walls, and each stair adds `stair_length` | `too_far_from_exit` |
| At least `count` rooms for each requirement. A room names the one that it's for, if any, and has to meet all of it | `too_few_rooms` |
| An **area** from `min_area` to `max_area` in each of those rooms | `too_small`, `too_large` |
| A stretch of wall shared with a **neighbor** of each kind in `next_to` | `missing_neighbor` |
| `min_daylight` of **daylight** wall: wall with `daylight_clearance` of open space in front, whose far edge no higher room covers. A basement has none | `too_dark` |

`too_few_rooms`, `too_small`, `too_large`, `too_dark` and `too_far_from_exit` give `limit`, the brief's
figure, and `actual`, the plan's. A room has a `missing_neighbor` for each kind that it lacks.

A requirement may have `also_called`, a list of up to 10 other names, as in `"also_called": ["gym"]` for
a `hall`. A room that gives one of those, exactly, is for that requirement. No two requirements may
share a name. `next_to`, reports and summaries use only a requirement's own name, but a plan is kept and
shown with the labels that its architect sent, so a juror may recognize an office's word for a room.

A requirement may be `waivable`, which is false if it's left out. A plan is `admissible` if it didn't
pass, and each of its faults belongs to a waivable requirement. `too_few_rooms` belongs to the one that
it names, and `too_small`, `too_large`, `too_dark` and `missing_neighbor` to the one that their room
names. No other fault can be waived.

## How the jury decides
If any entry is admissible, the jury first votes on admitting those `candidates`. An entry is admitted
if more than half of the whole jury name it, counting jurors who didn't vote. That's final, and doesn't
alter its report. The vote opens when measuring ends, and closes as a round does. But it isn't a round,
so admitting nobody doesn't raise `min_against` or help to end the voting.

The entries that passed and those admitted go into round 1, on equal terms. A round closes when the
last juror votes, and eliminates the entries that more than half of its ballots name. But those with
the fewest votes always stay.

After a round in which nobody goes out, each ballot has to name at least half of the remaining
entries, rounded up. The open round shows that as `min_against`, which in other rounds is 1.

Round 1 opens when the admission vote closes, or if there's none, when measuring ends. Each later round
opens when the one before closes. The open round shows `closable_at`, which is its opening plus
`round_seconds`. From then on, the organizer may close it if more than half of the jurors have voted.
Until then, such a close gets 409 `too_early`. Time alone never closes a round.

Voting ends when one entry is left, or after two rounds in a row in which nobody goes out, and then
those left share first place. The others rank by how long they lasted, and then by fewer votes
against. Entries that are level share a place, as in 1, 2, 2, 4.

## Routes
`POST /join` and `POST /login` take a `name` and a `password`, and return a bearer `token`, which the
other routes need. `POST /logout` ends that token, and leaves the member's others alone. A refusal has an
`error` code, a `message`, and for bad input a `field`.

`POST /password` takes a signed-in member's `old_password` and `new_password`, and returns a new `token`.
The old password and all of their earlier tokens stop working. A wrong `old_password` gets 403
`bad_password`, and guesses are slowed. There's no reset, so a forgotten password loses the account, and
**a thief who changes the password first keeps it.**

A competition's `stage` goes `open`, `measuring`, `admission` (if any entry is admissible), `voting`,
`signing`, `revealed`. Below, `…` is `/competitions/:id`.

| Route | Who | What |
|-|-|-|
| `POST /competitions` | Any member, or just those in `ORGANIZERS`. They become its organizer | Announces `title`, `closes_at`, `jurors` (members' names), `brief` and `round_seconds` (0 to 2,592,000, or 86,400 if it's left out) |
| `GET /competitions`, `GET …` | Any member | The list, and one competition's terms and stage |
| `POST …/trial` | Any member | Takes a plan, and returns the report that it would get. Saves nothing |
| `PUT …/entry` | Any member, or just those in `ENTRANTS`, until closing. Never the organizer or a juror | Takes `author` and `plan`, in place of any earlier entry, and returns its `code` |
| `DELETE …/entry` | Its architect, until closing | Withdraws it |
| `GET …/entry` | Its architect | The entry, with its report once it's measured |
| `GET …/reports`, `GET …/reports/:code` | Jurors and organizer, after measuring | Summaries to compare, and one full report with its plan |
| `GET …/jury` | The same | The open `admission` vote. Later its `admissions`, with the open round, or the ranking and who has signed it |
| `PUT …/admission/ballot` | A juror | Takes `admit`, the candidates to let in: none, some or all |
| `POST …/admission/close` | The organizer | Closes the admission vote, on the same terms as a round |
| `PUT …/rounds/:round/ballot` | A juror | Takes `against`, the codes to eliminate: at least the round's `min_against`, and not all |
| `POST …/rounds/:round/close` | The organizer | Closes a round in which more than half of the jurors have voted, from its `closable_at` on |
| `POST …/signatures` | A juror | Signs the ranking. Once more than half have, the names are revealed |
| `GET …/results` | Any member, once revealed | The ranking with its authors, and in `not_passed` the entries with no place. Each says whether it was `admitted` |

`GET /competitions` lists the oldest first, and `GET …/reports` the lowest code first. Both reply a page at a
time, with 50 items unless `?limit=` asks for 1 to 100. If a page has a `next`, pass it as `?from=` to get
the following one.

An announcement that's sent again under the same `idempotency-key` header is made only once. Requests
about accounts heed that header too, and every other request ignores it.

## Keeping strangers out
Anyone may sign up, and by default any member may announce and enter. To list those who may, set
`ORGANIZERS` and `ENTRANTS`, with commas between the names. Each name needs an account first. So start
with both lists empty, which lets nobody announce or enter, and have everyone sign up:

    ORGANIZERS= ENTRANTS= tmp/main
    curl 127.0.0.1:8080/join --json '{"name": "town", "password": "a long password"}'    # and so on

Ask each of them which name they got, since a stranger may have taken it first. Then restart:

    ORGANIZERS="town, county" ENTRANTS="ann, bo" tmp/main

Others then get 403 `may_not_announce` or `may_not_enter`. Names match as they do at login, blank items
are skipped, and a name that has a comma can't be listed. If a name has no account, the server exits
with 2, and gives the setting and the name. A competition or an entry that was made earlier stays, and
goes on as usual. An unlisted architect can read or withdraw theirs, but not replace it.

| | A stranger can still |
|-|-|
| Without `ENTRANTS` | Take all 1,000 places of a competition, from as many accounts. That shuts out the next architect, and tells the stranger how many had entered. They can also fill the memory with entries |
| Without `ORGANIZERS` | Fill the memory with announcements |
| With both | Sign up, read the terms and the results, and keep the server busy with trials. Their accounts and sessions take memory too, and so do the idempotency keys of their logins and logouts, for a day. That's far slower, but can fill it in the end, and sign-up can't be closed |

## Memory and the data folder
The server keeps its data in memory too. With the largest brief, a report can take 1.4 MB, and a
competition of 1,000 such entries 1.5 GB.

**When memory is full,** which is at about 70% of `STET_MEMORY` or else of the machine's, announcements
and entries get 507, and a competition that closes sticks at `measuring`. Stuck measuring finishes after
a restart with more memory, as in `STET_MEMORY=4G tmp/main`. The next 5% is kept for juries that are
already sitting, so they can still vote, have their votes closed, and sign. If accounts use that up too,
or an earlier version has filled it, a ballot may get 507 until that restart.

Whoever can read the data folder can read the entries and their authors, so don't let a juror run the
server. An entry that was withdrawn or replaced can stay in that folder for a day.

## What's proved, and what's tested
Proved, for every brief and plan:
- A plan passes exactly when its rooms don't overlap, its doors and stairs are in place, each room can
  be reached from outdoors by an entrance and then doors and stairs, each requirement has its count,
  areas, neighbors and daylight, and no walk is too long. Daylight and walks are judged by the
  figures in the report, and that those figures are right is only tested.
- A plan is admissible exactly when it doesn't pass, and all of that holds but for waivable requirements.
- Each room's area, each requirement's and the total are exact, and no room is counted toward two
  requirements. A requirement's rooms are just those that give its own name or one of its others.
- A plan gets the same report whichever of a requirement's names its rooms use.
- With a brief that has no `also_called`, no room is relabeled before it's measured. That the report is
  then the one that earlier versions gave is only tested.

Proved for every route and for the closing step (which closes entries and measures them), and also
checked on every change as the server runs:
- A competition's brief, jury, closing time and `round_seconds` never change, and it never closes
  early or goes back a stage. Nobody is on a jury twice.
- If the server was started with a list of organizers, nobody else announces. With a list of entrants,
  nobody else makes or replaces an entry. Reading those lists from `ORGANIZERS` and `ENTRANTS`, that their
  names match as they do at login, and that a name with no account stops the start, is only tested.
- Only its architect can change an entry, and nobody can after closing. The organizer and the jurors
  can't enter from their own accounts. A report never changes.
- A ballot or a signature can only be added by the juror whose it is. During a round or the
  admission vote, nobody can change another's ballot or which entries are in it. A signature is never
  removed.
- The opening of a round or of the admission vote is the time of the change that opened it, and it
  never moves.
- Who was admitted is saved only as the vote closes, and never changes.
- A ranking never changes once it's drawn up, and a competition reaches `revealed` only when more
  than half of its jurors have signed.

Proved for every route and for the closing step, but not checked as the server runs. The first three
assume that all of the saved data already follows them. A report that was saved before there was a
`waivable` may not, and then they aren't proved for any competition on that server, even a new one:
- A saved report is the measure of that entry's own plan against its own competition's brief, and
  every entry has one before the jury begins.
- There's an admission vote just if some entry is admissible, and it has each of those once, and no
  other. An entry is admitted exactly when more than half of the whole jury have a ballot that names it.
- The rounds and the ranking have each entry that passed or was admitted once, and no other. So no
  ranked plan has overlapping or unreachable rooms. Round 1 starts afresh, however the admission went.
- Each round and the ranking follow from the ballots, as "How the jury decides" says. No entry goes
  out unless more than half of its round's ballots name it, and no ballot is added that's too short.
- A round or the admission vote closes only when every juror has a ballot in it, or by the organizer
  from its `closable_at` on, once more than half have voted.

Proved of the functions that the routes call:
- A juror's valid ballot for the open round or admission vote is accepted, and counts as it was sent. A
  juror can sign a ranking until the names are revealed, and the signature that makes a majority
  reveals them. An entry that's accepted is saved as it was sent.
- The `candidates`, `min_against` and `closable_at` that are shown are the ones that are enforced. From
  `closable_at` on, the organizer's close of a vote in which more than half have voted is accepted.
- The results are refused until `revealed`. They then have the signed codes and places, every other
  entry with no place, each code's own author, and whether it was admitted. Jurors are shown the
  admissions that were decided, and the ranking that they would sign.
- `GET …/entry` gives you only your own entry and its report. `GET …/reports` and `GET …/reports/:code`
  are refused to everyone until measuring is over, and after that to all but that competition's jurors
  and organizer.
- Whose name is on someone else's entry makes no difference to a withdrawal, the measuring, a ballot,
  the closing of a vote, or a signature.

Proved of the function behind each GET, in src/state/secrecy.stet. Neither a reply nor a refusal tells you:
- Whether anyone else has entered, until closing.
- Whose name is on someone else's entry, until the names are revealed. A plan's labels or style may
  still hint at its author, and it isn't proved that a code gives no hint.
- Someone else's plan, even once the names are revealed, unless you're a juror or the organizer and
  measuring is over. This doesn't cover its report, which has its rooms' areas and its faults. The
  routes for reports are guarded as above, but it isn't proved that no other GET shows part of one.
- What another juror's ballot names, while its round or the admission vote is open.
- Who was admitted, until the names are revealed, unless you're a juror or the organizer. You may still
  guess it from the `stage`.

Only tested:
- The figures for daylight and walking distances (against slow, plain versions), which faults a
  report names and their `limit` and `actual`, the figures and `admissible` in the summaries that
  jurors compare, and that their list leaves none out.
- That a room's name is refused just if it's nowhere in the brief, and that faults and summaries use
  requirements' own names.
- That architects, jurors and the organizer do get the entries, reports and votes that they may see,
  and which refusal any other request gets.
- The `remaining`, `eliminated`, `voted`, `own_ballot` and `signed_by` that are shown, and that
  `candidates` and `admissions` are in the order of their codes.
- That no write's reply gives away an author, a sealed entry, an open vote's ballot or who was
  admitted. Each test compares two runs of the whole server that differ only in the secret. Nothing
  checks how long a reply takes, or what a 507 says of others' entries, and those tests leave out
  `POST /password`.
- That a new password ends the old one and every earlier token, and that a refused one changes nothing.
- That sitting juries reach their results once entries, reports or announcements have filled the
  memory. That's tried on the built server, with up to 25 jurors and 300 entries.
- That other requests ignore an idempotency key, and take no more memory when they're repeated. The
  compiler checks only that every `database.write` but an announcement's or an account's goes through
  the one function that drops the key.
- That each handler passes its request on to those functions, and sends what they return, and that
  a jury is the members who were named.
- That a valid announcement, entry or withdrawal is accepted, that the brief and the other terms are
  saved as they were announced, that a withdrawn entry is gone, that the closing step runs on time and
  finishes, that an earlier version's data opens, and recovery from crashes and a failing disk.

The proofs trust the server library's store and sign-in. They cover calls that return, so they don't
rule out a panic. They also assume that there's room to save, in memory and on the disk.
