# Anonymous Floor Plan Contest

An HTTP service that measures sealed architectural entries against a competition's room
requirements, and keeps their authors hidden until the jury has signed its ranking.

## Running it

    stet build
    tmp/main    # serves http://127.0.0.1:8080, and saves in data/. HOST, PORT and DATA change those.

This runs a whole competition in about ten seconds, with the brief and the plan in example/:

```sh
field() { python3 -c "import json, sys; print(json.load(sys.stdin)['$1'])"; }
join() { curl -s 127.0.0.1:8080/join --json "{\"name\": \"$1\", \"password\": \"a long password\"}" | field token; }
as() { curl -s -H "Authorization: Bearer $1" -X "$2" "127.0.0.1:8080$3" ${4:+--json "$4"}; }
town=$(join town) jo=$(join jo) ann=$(join ann) bo=$(join bo)

closes=$(date -u -d '+8 seconds' +%FT%TZ)
c=/competitions/$(as $town POST /competitions "{\"title\": \"New school\", \"closes_at\": \"$closes\",
  \"jurors\": [\"jo\"], \"brief\": $(cat example/brief.json)}" | field id)
as $ann PUT $c/entry "{\"author\": \"Ann & Co\", \"plan\": $(cat example/plan.json)}"
code=$(as $bo PUT $c/entry "{\"author\": \"Studio Bo\", \"plan\": $(cat example/plan.json)}" | field code)

sleep 10
as $jo GET $c/reports
as $jo PUT $c/rounds/1/ballot "{\"against\": [$code]}"
as $jo POST $c/signatures
as $bo GET $c/results
```

## Routes
`POST /join` and `POST /login` take a `name` and a `password`, and return a bearer `token`, which the
other routes need. `POST /logout` ends it. A refusal has an `error` code, a `message`, and for bad
input a `field`. The two lists take `?limit=` (up to 100), and `?from=` with the last page's `next`.

A competition's `stage` goes `open`, `measuring`, `voting`, `signing`, `revealed`. Below, `…` is
`/competitions/:id`.

| Route | Who | What |
|-|-|-|
| `POST /competitions` | Any member, who becomes its organizer | Announces `title`, `closes_at`, `jurors` (members' names) and `brief` |
| `GET /competitions`, `GET …` | Any member | The list, and one competition's terms and stage |
| `POST …/trial` | Any member | Takes a plan, and returns the report that it would get. Saves nothing |
| `PUT …/entry` | Any member but the organizer and jurors, until closing | Takes `author` and `plan`, in place of any earlier entry, and returns its `code` |
| `DELETE …/entry` | Its architect, until closing | Withdraws it |
| `GET …/entry` | Its architect | The entry, with its report once it's measured |
| `GET …/reports`, `GET …/reports/:code` | Jurors and organizer, after measuring | Summaries to compare, and one full report with its plan |
| `GET …/jury` | The same | The open round, or the ranking and who has signed it |
| `PUT …/rounds/:round/ballot` | A juror | Takes `against`, the codes to eliminate: at least one, and not all |
| `POST …/rounds/:round/close` | The organizer | Closes a round in which more than half of the jurors have voted |
| `POST …/signatures` | A juror | Signs the ranking. Once more than half have, the names are revealed |
| `GET …/results` | Any member, once revealed | The ranking with its authors, and the entries that didn't pass |

## How a plan is measured
Lengths are whole centimeters and areas are square centimeters, so 56 m² is 560000. A report names
rooms, doors and stairs by their positions in the plan, from 0. A plan passes if it has no faults.

| A plan has | Or else the fault is |
|-|-|
| **Rooms** that may touch but not overlap. (`x`, `y`) is the south-west corner, and floor 0 is the ground | `overlap` |
| **Doors**, each a point in a wall and not at a corner. An `inner` one (the default) joins two rooms. An `entrance` or an `exit` is on the ground floor, and leads outside and not into a closed courtyard | `misplaced_door` |
| **Stairs**, each a point that's inside a room on its `floor` and on the next one up | `misplaced_stair` |
| A way into every room from an entrance. An `exit` is only a way out | `unreachable` |
| A **walk** of at most `max_walk` from every spot to an entrance or an exit. Walks run parallel to the walls, and each stair adds `stair_length` | `too_far_from_exit` |
| At least `count` rooms for each requirement. A room names the one that it's for, if any, and has to meet all of it | `too_few_rooms` |
| An **area** from `min_area` to `max_area` in each of those rooms | `too_small`, `too_large` |
| A stretch of wall shared with a **neighbor** of each kind in `next_to` | `missing_neighbor` |
| `min_daylight` of **daylight** wall: wall with `daylight_clearance` of open space in front, whose far edge no higher room covers. A basement has none | `too_dark` |

## How the jury decides
The entries that passed go into round 1. A round closes when the last juror votes, and eliminates the
entries that more than half of its ballots name, or if there are none, those with the most votes. But
those with the fewest votes always stay. Voting ends when one entry is left, or when two rounds in a
row are dead heats, and then those left share first place. The others rank by how long they lasted,
and then by fewer votes against. Entries that are level share a place, as in 1, 2, 2, 4.

## What's proved, and what's tested
Proved, for every brief and plan:
- A plan that passes has no overlapping rooms, and each of its rooms can be reached from an entrance
  through its doors and stairs. That the entrance isn't in a closed courtyard is only tested, and so
  is that a good plan passes.
- Each room's area, each requirement's and the total are exact, and no room is counted toward two
  requirements.

Proved for every route and for the closing step, and also checked on every change as the server runs:
- A competition's brief, jury and closing time never change, and it never closes early or goes back
  a stage.
- Only its architect can change an entry, and nobody can after closing. The organizer and the jurors
  can't enter from their own accounts. A report never changes.
- A ballot or a signature can only be added by the juror whose it is.
- A ranking never changes once it's drawn up, and a competition reaches `revealed` only when more
  than half of its jurors have signed.

Proved of single functions:
- The one that lists authors refuses until `revealed`. The one that fetches your entry finds only
  yours, and those that give out the others' plans and reports refuse everyone until measuring is
  over, and after that all but the jurors and the organizer. That no reply gives a secret away by
  other means is only tested, by comparing two runs that differ just in who entered.
- A round leaves at least one entry, loses track of none, and eliminates only entries that had more
  votes against them than each one that stays.

Only tested: daylight and walking distances (against slow, plain versions), neighbors, room counts
and area limits, that each entry gets its own plan's report and only those that pass are voted on,
how many votes eliminate an entry, the order of the ranking, and recovery from crashes and a failing
disk. The proofs trust the server library's store and sign-in.

Whoever can read the data folder can read the entries and their authors, so don't let a juror run the
server.
