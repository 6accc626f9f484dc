# Notes

## Rules that must always hold
Measuring:

1. A plan with overlapping rooms, or with a room that can't be reached from an entrance, never passes
   the check. Nor is it ever ranked, whatever the brief and the jury say.
2. Areas are exact. No room is counted toward two requirements, and no two requirements share a name,
   whether it's their own or one of their other names.
3. A plan gets the same report whichever of a requirement's names its rooms use.
4. Every entry is measured against the same requirements, and judged by the jury that was announced.

Secrets:

5. Nobody else sees my plan before closing. Afterward only the jurors and the organizer do, and
   nobody can change it.
6. Nobody learns who drew a plan, from its admission or otherwise, until the jury has signed the ranking.
   But jurors see the labels that an architect sent, even where one could hint at the office.
7. While a round or the admission vote is open, nobody else can tell what a juror's ballot names.
8. Until the names are revealed, only the jurors and the organizer are told who was admitted. But every
   member sees the stage, even where someone could guess an admission from it.

The jury:

9. Just the entries that passed or were admitted go into the rounds and the ranking. An entry is admitted
   only if it's admissible, and more than half of the jurors name it.
10. An admission is final, and never alters a report.
11. The ranking follows from the ballots, and no entry goes out unless more than half of its round's
    ballots name it.
12. Before its `closable_at`, a round or the admission vote closes only when every juror has voted.
13. The results show the ranking that was signed, and each entry's own author. The ranking can't change
    once names are revealed.

The server:

14. Where `ORGANIZERS` is set, nobody else announces, and where `ENTRANTS` is set, nobody else makes or
    replaces an entry. The server doesn't start while a name in either has no account.
15. Entries that fill the memory never keep a sitting jury from reaching its results.
16. Only announcements and requests about accounts heed an `idempotency-key`. Any other request is
    carried out or refused each time, and repeating it takes no more memory.
17. Once I've changed my password, neither the old one nor an earlier token works.

## Other rules that a user would notice
Accounts:
- Nothing ties an account to a person, so one person could enter twice, or both judge and enter, from
  two accounts, unless `ENTRANTS` leaves one out. An `author` can be anyone's name. The results show the
  account's name beside it, but names can look alike, as with a Cyrillic `о` in `jo`.
- One address can make 600 accounts an hour. An account can't be deleted.
- A new account's name can't have an @ after its first character, since nothing checks whose an
  email address is. An account that already has such a name can enter and organize, but not judge.
- A new password may be the same as the old one. It then goes on working, and only the tokens end.

Announcements:
- An announcement can't be edited or deleted. To correct one, announce another.
- A closing time has to be in the future, and before the year 10000 in UTC.
- Jurors aren't asked before they're named, and the organizer may be one of them. No juror can be
  replaced, even one who has forgotten their password.

Entries:
- Before closing, nobody is told how many entries there are, unless the competition is full. The
  organizer can't remove an entry.
- A code is six random digits, and stays the same when an entry is replaced. Withdrawing and entering
  again draws a new one, so an architect can go on until it suits them. They could get their office's
  house number, or a low code, which is listed first for the jurors, and among entries that share a
  place.
- A plan has no free text. One with faults is accepted, and fails at closing.
- An entry has to arrive whole before closing, however early its request began.

Measuring:
- Walls have no thickness. A walk may go through any room, and is rounded up to a whole centimeter.
  Nothing checks that upper floors are supported.
- Rooms, doors, stairs and gaps need no particular width, since the jury can vote out what can't be
  built. So a classroom passes if it stands on a stairwell of 2 by 2 cm, and a roofed court gives full
  daylight if the roof leaves a slit of 1 cm at the far edge of the clearance. An entrance may open on a
  gap of 1 cm.
- A report gives just one overlap for each room, and a missing neighbor only once, even if `next_to`
  lists that kind twice.

The jury:
- A juror may replace their ballot until its vote closes. Others see who has voted, and then how many
  votes each candidate for admission and each eliminated entry had, but never a ballot itself. Those
  counts are shown even where they give a ballot away: if all voted against an entry, so did each juror.
- If one entry passes or is admitted, or none, there are no rounds, but the jury still has to sign.
- Signing twice counts once, and a signature is refused once the names are revealed.
- If a majority never votes or never signs, the names stay hidden for good.
- The names of entries that didn't pass are revealed too.

Refusals:
- An announcement whose body can't be read gets 400, whoever sends it. Otherwise `may_not_announce`
  comes before its other refusals. The same goes for an entry and `may_not_enter`.
- A brief in which two requirements share any name gets 400, with `field` `brief.rooms`.
- A ballot with a number that isn't six digits gets 400, whoever sends it and whenever. Its `field` has
  the number's position in a round, as in `against[0]`, and is just `admit` in the admission vote.
- When memory is full, even an entry that would only replace another gets 507. Any other refusal is
  given first, and an entry can still be withdrawn.

Limits:
- A plan has up to 1,000 rooms, 2,000 doors and 200 stairs, on floors -20 to 200, and no coordinate or
  length is over 10 km. A brief has up to 200 requirements, each with up to 10 neighbors, and a name has
  up to 64 bytes. A title or an author has up to 200 characters, and can't be blank. A request with a
  brief or a plan has up to 1 MiB.
- A competition has up to 25 jurors and 1,000 entries. A member may announce 1,000 competitions and
  enter 1,000.

Data from earlier versions:
- A competition that was saved before there was a `round_seconds` has 0. Its closed rounds, ranking
  and ballots stand, even if they'd break rule 11 or `min_against` today. A round that was open then is
  counted by today's rule, and shows the competition's `closes_at` as `closable_at`.
- A report that was saved before there was a `waivable` shows `admissible` false. Its faults have no
  `limit` or `actual`, and it has at most one missing neighbor for each room.
