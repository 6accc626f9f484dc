# Anonymous Floor Plan Contest

This HTTP service runs a design competition, such as a town's for a new school. The organizer announces a
brief, which lists the rooms that the building needs, and architects enter floor plans, which stay sealed
until closing. The service then measures every plan against the brief. The jurors read the reports under
code numbers, and vote entries out in rounds. The authors' names are revealed only once the jury has
signed its ranking.

## Running a competition
Build the server and start it. It serves http://127.0.0.1:8080 and saves its data in data/, unless you
set `HOST`, `PORT` or `DATA`.

    stet build
    tmp/main

Then run this in a second terminal, in the same folder. It takes a whole competition to its results in
about ten seconds. It signs up four members, so to run it again, start the server on an empty data folder.

```sh
field() { python3 -c "import json, sys; print(json.load(sys.stdin)['$1'])"; }
join() { curl -s 127.0.0.1:8080/join --json "{\"name\": \"$1\", \"password\": \"a long password\"}" | field token; }
as() { curl -s -H "Authorization: Bearer $1" -X "$2" "127.0.0.1:8080$3" ${4:+--json "$4"}; }
town=$(join town) jo=$(join jo) ann=$(join ann) bo=$(join bo)

# The town announces a competition that closes in eight seconds, with Jo as its only juror.
closes=$(date -u -d '+8 seconds' +%FT%TZ)
c=/competitions/$(as $town POST /competitions "{\"title\": \"New school\", \"closes_at\": \"$closes\",
  \"jurors\": [\"jo\"], \"brief\": $(cat example/brief.json)}" | field id)

# Ann and Bo enter the same plan, and each gets a code.
anns=$(as $ann PUT $c/entry "{\"author\": \"Ann & Co\", \"plan\": $(cat example/plan.json)}" | field code)
bos=$(as $bo PUT $c/entry "{\"author\": \"Studio Bo\", \"plan\": $(cat example/plan.json)}" | field code)
echo "codes: $anns $bos"

# After closing, Jo reads the reports, votes Bo's entry out and signs. Then any member can read the results.
sleep 10
echo "reports: $(as $jo GET $c/reports)"
as $jo PUT $c/rounds/1/ballot "{\"against\": [$bos]}"
as $jo POST $c/signatures
echo "results: $(as $bo GET $c/results)"
```

It prints three lines, with other codes each time. The reports, which are cut short here, name nobody, and
the results put Ann & Co first.

    codes: 204817 731562
    reports: {"reports":[{"code":204817,"passed":true,"admissible":false,"fault_count":0,"total_area":2880000,…},{"code":731562,…}]}
    results: {"signed_by":["jo"],"ranking":[{"place":1,"code":204817,"author":"Ann & Co","member":"ann","admitted":false},{"place":2,"code":731562,"author":"Studio Bo","member":"bo","admitted":false}],"not_passed":[]}

## What goes into a brief and a plan
Lengths are whole centimeters and areas are square centimeters, so 56 m² is 560000.

A **brief**, such as [example/brief.json](example/brief.json), gives three lengths: `max_walk`,
`stair_length` and `daylight_clearance`. Its `rooms` has a requirement for each kind of room. A requirement
has a `name` and a `min_area`, and may have a `count` (1 if it's left out), a `max_area`, a `min_daylight`
and a list `next_to`.

A **plan**, such as [example/plan.json](example/plan.json), lists its `rooms`, `doors` and `stairs`. Each of
those has a `floor`, an `x` and a `y`. A room is a rectangle with a `width` to the east and a `depth` to
the north, and may name the `requirement` that it's for. A name that's nowhere in the brief is refused. A
door may have a `kind`.

Measuring a plan gives a **report**, which names rooms, doors and stairs by their positions in the plan,
from 0. A plan passes if it has no faults.

| A plan has | Or else the fault is |
|-|-|
| **Rooms** that may touch but not overlap. (`x`, `y`) is the south-west corner, and floor 0 is the ground | `overlap` |
| **Doors**, each a point in a wall and not at a corner. An `inner` one (the default) joins two rooms. An `entrance` or an `exit` is on the ground floor, and leads outside and not into a closed courtyard | `misplaced_door` |
| **Stairs**, each a point that's inside a room on its `floor` and on the next one up | `misplaced_stair` |
| A way into every room from an entrance. An `exit` is only a way out | `unreachable` |
| A **walk** of at most `max_walk` from every spot to an entrance or an exit. Walks run parallel to the walls, and each stair adds `stair_length` | `too_far_from_exit` |
| At least `count` rooms for each requirement. A room names the one that it's for, if any, and has to meet all of it | `too_few_rooms` |
| An **area** from `min_area` to `max_area` in each of those rooms | `too_small`, `too_large` |
| A stretch of wall shared with a **neighbor** of each kind in `next_to` | `missing_neighbor` |
| `min_daylight` of **daylight** wall: wall with `daylight_clearance` of open space in front, whose far edge no higher room covers. A basement has none | `too_dark` |

`too_few_rooms`, `too_small`, `too_large`, `too_dark` and `too_far_from_exit` give `limit`, the brief's
figure, and `actual`, the plan's. A room has a `missing_neighbor` for each kind that it lacks.

A requirement may have `also_called`, a list of up to 10 other names, as in `"also_called": ["gym"]` for
a `hall`. A room that gives one of those, exactly, is for that requirement. No two requirements may
share a name. `next_to`, reports and summaries use only a requirement's own name, but a plan is kept and
shown with the labels that its architect sent, so a juror may recognize an office's word for a room.

A requirement may be `waivable`, which is false if it's left out. A plan is `admissible` if it didn't
pass, and each of its faults belongs to a waivable requirement. `too_few_rooms` belongs to the one that
it names, and `too_small`, `too_large`, `too_dark` and `missing_neighbor` to the one that their room
names. No other fault can be waived.

## How the jury decides
If any entry is admissible, the jury first votes on admitting those `candidates`. An entry is admitted
if more than half of the whole jury name it, counting jurors who didn't vote. That's final, and doesn't
alter its report. The vote opens when measuring ends, and closes as a round does. But it isn't a round,
so admitting nobody doesn't raise `min_against` or help to end the voting.

The entries that passed and those admitted go into round 1, on equal terms. A round closes when the
last juror votes, and eliminates the entries that more than half of its ballots name. But those with
the fewest votes always stay.

After a round in which nobody goes out, each ballot has to name at least half of the remaining
entries, rounded up. The open round shows that as `min_against`, which in other rounds is 1.

Round 1 opens when the admission vote closes, or if there's none, when measuring ends. Each later round
opens when the one before closes. The open round shows `closable_at`, which is its opening plus
`round_seconds`. From then on, the organizer may close it if more than half of the jurors have voted.
Until then, such a close gets 409 `too_early`. Time alone never closes a round.

Voting ends when one entry is left, or after two rounds in a row in which nobody goes out, and then
those left share first place. The others rank by how long they lasted, and then by fewer votes
against. Entries that are level share a place, as in 1, 2, 2, 4.

## Routes
`POST /join` and `POST /login` take a `name` and a `password`, and return a bearer `token`, which the
other routes need. `POST /logout` ends that token, and leaves the member's others alone. A refusal has an
`error` code, a `message`, and for bad input a `field`.

`POST /password` takes a signed-in member's `old_password` and `new_password`, and returns a new `token`.
The old password and all of their earlier tokens stop working. A wrong `old_password` gets 403
`bad_password`, and guesses are slowed. There's no reset, so a forgotten password loses the account, and
**a thief who changes the password first keeps it.**

A competition's `stage` goes `open`, `measuring`, `admission` (if any entry is admissible), `voting`,
`signing`, `revealed`. Below, `…` is `/competitions/:id`.

| Route | Who | What |
|-|-|-|
| `POST /competitions` | Any member, or just those in `ORGANIZERS`. They become its organizer | Announces `title`, `closes_at`, `jurors` (members' names), `brief` and `round_seconds` (0 to 2,592,000, or 86,400 if it's left out) |
| `GET /competitions`, `GET …` | Any member | The list, and one competition's terms and stage |
| `POST …/trial` | Any member | Takes a plan, and returns the report that it would get. Saves nothing |
| `PUT …/entry` | Any member, or just those in `ENTRANTS`, until closing. Never the organizer or a juror | Takes `author` and `plan`, in place of any earlier entry, and returns its `code` |
| `DELETE …/entry` | Its architect, until closing | Withdraws it |
| `GET …/entry` | Its architect | The entry, with its report once it's measured |
| `GET …/reports`, `GET …/reports/:code` | Jurors and organizer, after measuring | Summaries to compare, and one full report with its plan |
| `GET …/jury` | The same | The open `admission` vote. Later its `admissions`, with the open round, or the ranking and who has signed it |
| `PUT …/admission/ballot` | A juror | Takes `admit`, the candidates to let in: none, some or all |
| `POST …/admission/close` | The organizer | Closes the admission vote, on the same terms as a round |
| `PUT …/rounds/:round/ballot` | A juror | Takes `against`, the codes to eliminate: at least the round's `min_against`, and not all |
| `POST …/rounds/:round/close` | The organizer | Closes a round in which more than half of the jurors have voted, from its `closable_at` on |
| `POST …/signatures` | A juror | Signs the ranking. Once more than half have, the names are revealed |
| `GET …/results` | Any member, once revealed | The ranking with its authors, and in `not_passed` the entries with no place. Each says whether it was `admitted` |

`GET /competitions` lists the oldest first, and `GET …/reports` the lowest code first. Both reply a page at a
time, with 50 items unless `?limit=` asks for 1 to 100. If a page has a `next`, pass it as `?from=` to get
the following one.

An announcement that's sent again under the same `idempotency-key` header is made only once. Requests
about accounts heed that header too, and every other request ignores it.

## Keeping strangers out
Anyone may sign up, and by default any member may announce and enter. To list those who may, set
`ORGANIZERS` and `ENTRANTS`, with commas between the names. Each name needs an account first. So start
with both lists empty, which lets nobody announce or enter, and have everyone sign up:

    ORGANIZERS= ENTRANTS= tmp/main
    curl 127.0.0.1:8080/join --json '{"name": "town", "password": "a long password"}'    # and so on

Ask each of them which name they got, since a stranger may have taken it first. Then restart:

    ORGANIZERS="town, county" ENTRANTS="ann, bo" tmp/main

Others then get 403 `may_not_announce` or `may_not_enter`. Names match as they do at login, blank items
are skipped, and a name that has a comma can't be listed. If a name has no account, the server exits
with 2, and gives the setting and the name. A competition or an entry that was made earlier stays, and
goes on as usual. An unlisted architect can read or withdraw theirs, but not replace it.

| | A stranger can still |
|-|-|
| Without `ENTRANTS` | Take all 1,000 places of a competition, from as many accounts. That shuts out the next architect, and tells the stranger how many had entered. They can also fill the memory with entries |
| Without `ORGANIZERS` | Fill the memory with announcements |
| With both | Sign up, read the terms and the results, and keep the server busy with trials. Their accounts and sessions take memory too, and so do the idempotency keys of their logins and logouts, for a day. That's far slower, but can fill it in the end, and sign-up can't be closed |

## Memory and the data folder
The server keeps its data in memory too. With the largest brief, a report can take 1.4 MB, and a
competition of 1,000 such entries 1.5 GB.

**When memory is full,** which is at about 70% of `STET_MEMORY` or else of the machine's, announcements
and entries get 507, and a competition that closes sticks at `measuring`. Stuck measuring finishes after
a restart with more memory, as in `STET_MEMORY=4G tmp/main`. The next 5% is kept for juries that are
already sitting, so they can still vote, have their votes closed, and sign. If accounts use that up too,
or an earlier version has filled it, a ballot may get 507 until that restart.

Whoever can read the data folder can read the entries and their authors, so don't let a juror run the
server. An entry that was withdrawn or replaced can stay in that folder for a day. If something else
overwrites its files while the server runs, the damage is reported only at the next start. An earlier
version of the server may refuse to start on data that a later one has written.

## What's proved, and what's only tested
`stet prove` checks the proofs, and `stet test --scripts` runs the tests. The proofs have these limits:
- They're about the changes that are saved, or the functions that the routes call. That a route passes
  its request on and sends the answer, and which refusal a request gets, is only tested.
- They trust the server library's store and sign-in, and assume that there's room to save, in memory and
  on the disk. They cover calls that return, so they don't rule out a panic.
- They show only that GETs keep secrets. That no write's reply gives away an entry, an author, a ballot
  or an admission is only tested, by comparing two runs of the server that differ only in the secret.
  Those tests leave out `POST /password`. Nothing checks how long a reply takes, or what a 507 says of
  others' entries.
- Those marked † assume that all of the saved data already follows the marked rules. A report that was
  saved before there was a `waivable` may not, and then those rules aren't proved for any competition on
  that server, even a new one.
- The server also checks most rules about its data on every change, but not those marked †, or how votes
  are counted and closed.

### What an architect relies on
- **The check is right.** It's proved that a plan passes exactly when it has all that the table of
  faults asks for, and is admissible exactly when it doesn't, but misses only waivable requirements.
  Areas are exact. A room counts toward just the requirement that it names, by any of its names, and the
  report is the same whichever it uses. But daylight and walks are judged by the report's own figures,
  and those are only tested, against slow, plain versions. So are the faults that a report lists, with
  their names and figures, and that a room's name is refused just if it's nowhere in the brief.
- **My entry stays as I sent it.** It's proved that an accepted entry is saved as it was sent, that only
  I can change it, and that nobody can after closing. It's measured against its own competition's brief
  before the jury begins†, and its report never changes. It's only tested that a valid entry or
  withdrawal is accepted, that a withdrawn entry is gone, and that I can read mine.
- **My entry is secret.** It's proved that no GET tells anyone else that I've entered, until closing, or
  whose name is on my entry, until the names are revealed. No GET shows my plan to others, except to the
  jurors and the organizer after measuring. For my report, that's proved only of the routes for entries
  and reports. It isn't proved that a code gives no hint of its author, and a plan's labels or style
  may.
- **My name makes no difference.** That's proved of the closing, the measuring, ballots, the closing of
  a vote, signatures and others' withdrawals.
- **The results are true.** It's proved that they're refused until more than half of the jurors have
  signed. They then have the signed places, every other entry, each code's own author, and whether it
  was admitted.

### What a juror relies on
- **My ballot counts.** It's proved that a valid ballot for the open vote is accepted and counts as it
  was sent, and that one that's too short isn't. Nobody else can cast or change it, or change which
  entries the vote is on.
- **The right entries are judged†.** It's proved that the admission vote has just the admissible
  entries, and the rounds and the ranking just those that passed or were admitted, once each. So no
  ranked plan has overlapping or unreachable rooms.
- **The count is right.** It's proved that an entry is admitted exactly when more than half of the whole
  jury name it†, which is final, and that round 1 then starts afresh†. Each round and the ranking follow
  from the ballots, as "How the jury decides" says.
- **I have my time.** It's proved that a vote's time runs from when it opens. It closes only when every
  juror has voted, or by the organizer from its `closable_at` on, once more than half have.
- **I sign what I see.** It's proved that I'm shown the real `candidates`, `min_against`, `closable_at`,
  `admissions` and ranking, which never changes. I can sign it until the names are revealed, and nobody
  else can add or remove my signature. The one that makes a majority reveals them. The rest of what I'm
  shown is only tested: `remaining`, `eliminated`, `voted`, `own_ballot`, `signed_by`, the order of
  codes, the summaries' names, figures and `admissible`, that no summary is left out, and that jurors
  and the organizer get these views at all.
- **The votes are secret.** It's proved that no GET shows what my ballot names to anyone else while its
  vote is open. No GET tells an outsider who was admitted, until the names are revealed, though the
  `stage` may hint at it.

### What an organizer relies on
- **The terms hold.** It's proved that the brief, the jury, the closing time and `round_seconds` never
  change, and that a competition never closes early or goes back a stage. Nobody is on a jury twice, and
  neither I nor a juror can enter from our own accounts. It's only tested that a valid announcement is
  accepted and saved as it was sent, with the jurors that it named, and that closing and measuring run
  on time and finish.
- **An absent juror can't hold up a vote.** It's proved that my close is accepted from `closable_at` on,
  once more than half have voted.
- **Strangers stay out.** It's proved that where organizers or entrants are listed, nobody else
  announces, or makes or replaces an entry. Reading the lists from `ORGANIZERS` and `ENTRANTS`, matching
  their names, and refusing to start on an unknown one are only tested. So is all that a change of
  password does.
- **The service keeps going.** All of this is only tested: that it recovers from crashes and a failing
  disk, that an earlier version's data opens, that a brief with no `also_called` gives the reports that
  it did before there were other names, and that sitting juries finish when memory is full, which is
  tried with up to 25 jurors and 300 entries. It's also only tested that a request which should ignore
  an idempotency key does, and takes no more memory when it's repeated. The compiler checks just that it
  saves through the function that drops the key.
