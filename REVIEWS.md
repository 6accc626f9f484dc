# Reviews

## 2027-01-09, at 6397549
I found one bug, and no wrong report, wrong ranking, revealed author or lost data. On the built server I tried:
- About 7,900 random plans on 100 briefs, against a separate model that works square by square. Every
  report matched, including its faults, daylight, walks and other names.
- 150 random competitions with 1 to 25 jurors, against a model of admission, rounds and ranking. They had
  repeated and simultaneous entries, ballots and closes, and kills before closing and during votes.
- Strangers, reused idempotency keys, odd names, numbers, times and cursors, and the README's example.
- 1,000 of the costliest plans in one competition, with a kill while measuring. That took 66 s, and no
  other write waited over 0.1 s. A walk of 16,000 km was measured too.
- The three older data folders, and one that was cut short, reached through a link or already in use.

### Bug: with `ORGANIZERS` set, a stranger can still fill the memory, which stops every competition
**Input.** Start the server with `STET_MEMORY=1G ORGANIZERS=town`. The town announces five competitions
with example/brief.json, and an architect enters example/plan.json in each. A sixth is already voting,
and a seventh stays open. A stranger makes 590 accounts from one address, which is within the hourly
limit, and enters this plan from each account in each of the five. That takes under 12 seconds.
- `rooms`: 1,000 of `{"floor": -1, "x": 0, "y": 0, "width": 1, "depth": 1, "requirement": "classroom"}`
- `doors`: 2,000 of `{"floor": 0, "x": 0, "y": 0}`, and `stairs`: 200 of the same

**Right answer.** The town's competitions go on. README.md gives `ORGANIZERS` as the way to prevent a
stranger from filling the memory, and the ticket that added it (5eac696) says that a town should be able
to prevent that. Both say that strangers may still enter, but not that this can shut the service.

**What it did.** Every entry got 200, and the server used 469 MB. After closing it grew to 763 MB, and all
five competitions stuck at `measuring`, with "memory is full, so nothing was saved" in the log. A juror's
valid ballot in the sixth got 507, and so did an entry in the seventh, whose deadline stands. It was all the
same 90 s after a restart, and no route can remove the entries. With the largest brief, 500 entries in one
competition were enough to get ballots and entries refused. A larger server takes more entries, in proportion.

### For the owner to decide
README.md or NOTES.md names each of these gaps. I tried them, and each could hurt someone.
- **A juror can enter from a second account,** and then vote for that entry. Mine won, under another
  architect's name as its `author`. Only the account's name in the results gives a hint, and names can look
  alike: `jo` with a Cyrillic `о` was accepted beside `jo`.
- **One person can take all 1,000 places.** The next architect gets 409, and nobody can make room.
- **A jury without an active majority never finishes.** With one signature of three, the results stay
  sealed, and the organizer can do nothing. A forgotten password loses a juror for good.
- **Jurors see an architect's labels,** such as `gym`, which may tell them the office.
- **Unusable plans pass.** One's only entrance opened on a gap of 1 cm between two rooms. Another had a
  classroom on a stairwell of 2 by 2 cm. A room under a roof that reached 299 cm past every wall had full
  daylight, with a clearance of 300.
- **A unanimous count gives away every ballot,** as when 3 of 3 jurors voted against an entry.
- **A free name in `ORGANIZERS` can be taken.** I signed up as the listed `county`, and announced.

## 2027-01-09, at 1bf12b0
This review looked where the one above didn't. I found a second way into its bug, which is still open, and
no wrong report, wrong ranking, revealed author or lost data. On the built server I tried:
- 600 plans of up to 354 rooms, each turned, mirrored, reordered, moved to the limits of the coordinates
  and made 5,000 times as large. Their verdicts, areas, daylight and walks agreed.
- 1,000 admissible entries with the largest reports, through to the results, with 25 jurors and ballots of
  up to 1,000 codes. That took 1.5 GB, as README.md says. Also both quotas, and 1,000 closings at once.
- Entering while 600 competitions were measuring costly plans, and during 1,000 costly trials at once.
  No entry was refused, or waited over 0.6 s. One whose last byte came after closing was refused.
- Upgrades from builds of four earlier versions, stopped or killed with competitions open, measuring,
  voting, signing and revealed. Each went on to its results. Going back kept the data, or didn't start.
- A data folder that was removed, moved or replaced while in use, flipped bits, and files that couldn't
  grow. Files that were overwritten in place while in use were reported as damaged only at the next start.
- Odd JSON, headers, paths and members' names, and odd values of `ORGANIZERS`, none of which let a stranger announce.

### Bug: a stranger can fill the memory with tiny entries too, and withdrawing them doesn't free it
**Input.** Start the server with `STET_MEMORY=1G ORGANIZERS=town`. The town announces two competitions with
example/brief.json. A stranger makes 572 accounts from one address, and keeps replacing their entries in
the first with this one, under a new `idempotency-key` header each time:

    {"author": "x", "plan": {"rooms": [{"floor": 0, "x": 0, "y": 0, "width": 1, "depth": 1}]}}

Send it from 32 accounts at once until each gets 507, and then from the other 540 until they do. Then go on
for a minute, one request at a time, from the last 200 in turn. That's about 3 million requests in six
minutes. Without that last minute, the service recovered by itself.

**Right answer.** Architects can still enter, for the same reasons as in the review above. Here the stranger
never has more than 572 entries of one room, so a limit on entries or their size wouldn't stop it.

**What it did.** The server grew to 765 MB, and example/plan.json got 507 from each new architect in the
second competition, whose deadline stands. It was the same 30 s after the stranger had stopped and had
withdrawn every entry. A juror could still replace a ballot. After a restart, entries were accepted again,
but the server still used 746 MB.

### For the owner to decide
README.md or NOTES.md names or hints at each of these gaps, and the review above doesn't list them.
- **An architect can choose their code,** by withdrawing and entering again until it suits them. One that
  ends in 1234 took 2 s, and 100048 took 6 s. So a code can carry an office's house number. And the lowest
  comes first in the jurors' list, and in the results among entries that share a place.
- **A stolen password works for good,** since no route changes one. A second login read an architect's
  sealed entry and withdrew it, after the architect had logged out.
- **A stranger can count the sealed entries.** I filled a competition from 1,000 accounts, and 993 got in,
  so there were 7. Then I withdrew them all.
- **A withdrawn entry stays in the data folder** for a time. Its author's name was still there after a clean stop.
