# Notes

## Open questions about the spec
- **Should the operator be able to close sign-up?** Even with both lists set, a stranger's accounts,
  sessions, and logins under new idempotency keys take memory. In the end they can keep entries out, and
  then use the room that's kept for juries. The ticket for `ENTRANTS` leaves sign-up open and keeps those
  keys, so nothing stops that.

## Rules that must always hold
1. A plan with overlapping rooms never passes the check.
2. A plan with a room that can't be reached from an entrance never passes the check.
3. Areas are exact, and no room is counted toward two requirements.
4. Nobody else sees my plan before closing. Afterward only the jurors and the organizer do, and
   nobody can change it.
5. Nobody learns who drew a plan until the jury has signed the ranking.
6. The ranking can't change once names are revealed.
7. Every entry is measured against the same requirements, and judged by the jury that was announced.
8. Just the entries that passed or were admitted go into the rounds and the ranking, and the ranking
   follows from the ballots.
9. The results show the ranking that was signed, and each entry's own author.
10. While a round is open, nobody else can tell what a juror's ballot names.
11. No entry goes out unless more than half of its round's ballots name it.
12. Before its `closable_at`, a round or the admission vote closes only when every juror has voted.
13. Where `ORGANIZERS` is set, nobody else announces.
14. An entry that didn't pass goes into a round or the ranking only if it's admissible, and more than
    half of the jurors admitted it.
15. No plan with overlapping or unreachable rooms is ever ranked, whatever the brief and the jury say.
16. Admission gives away no author, and while it's open, nobody else can tell what a juror's ballot names.
17. An admission is final, and never alters a report.
18. Until the names are revealed, only the jurors and the organizer are told who was admitted.
19. Every member sees the stage, even where someone could guess an admission from it.
20. A plan gets the same report whichever of a requirement's names its rooms use.
21. With a brief that has no `also_called`, every plan gets the report that it got before there were
    other names.
22. Entries that fill the memory never keep a sitting jury from reaching its results.
23. Where `ENTRANTS` is set, nobody else makes or replaces an entry.
24. Only announcements and requests about accounts heed an `idempotency-key`. Any other request is
    carried out or refused each time, and repeating it takes no more memory.
25. Once I've changed my password, neither the old one nor an earlier token works.
26. The server doesn't start while a name in `ORGANIZERS` or `ENTRANTS` has no account.
27. No two requirements share a name, whether it's their own or one of their other names.
28. Jurors see the labels that an architect sent, even where one could hint at the office.

## Other rules that a user would notice
- When memory is full, even an entry that would only replace another gets 507. Any other refusal is
  given first, and an entry can still be withdrawn.
- Anyone may sign up. Nothing ties an account to a person, so one person could enter twice, or both
  judge and enter, from two accounts, unless `ENTRANTS` leaves one out. An `author` can be anyone's name.
  The results show the account's name beside it, but names can look alike, as with a Cyrillic `о` in `jo`.
- One address can make 600 accounts an hour, and the organizer can't remove an entry.
- No juror can be replaced, even one who has forgotten their password.
- A new password may be the same as the old one. It then goes on working, and only the tokens end.
- A new account's name can't have an @ after its first character, since nothing checks whose an
  email address is. An account that already has such a name can enter and organize, but not judge.
- Accounts and competitions can't be deleted, and an announcement can't be edited. To correct one,
  announce another.
- An announcement whose body can't be read gets 400, whoever sends it. Otherwise `may_not_announce`
  comes before its other refusals. The same goes for an entry and `may_not_enter`.
- A closing time has to be in the future, and before the year 10000 in UTC.
- Jurors aren't asked before they're named, and the organizer may be one of them.
- Before closing, nobody is told how many entries there are, unless the competition is full.
- A code is six random digits, and stays the same when an entry is replaced. Withdrawing and entering
  again draws a new one, so an architect can go on until it suits them. They could get their office's
  house number, or a low code, which is listed first.
- A plan has no free text, and is refused if a room has a name that's nowhere in the brief. A plan with
  faults is accepted, and fails at closing.
- A brief in which two requirements share any name gets 400, with `field` `brief.rooms`.
- Walls have no thickness, and doors, stairs and gaps need no particular width. A walk may go through
  any room, and is rounded up to a whole centimeter. Nothing checks that upper floors are supported.
- The jury may rank a plan that misses a requirement, but only one that the brief made `waivable`, and
  only by admitting it.
- A brief sets no minimum widths, since the jury can vote out what can't be built. So a classroom
  passes if it stands on a stairwell of 2 by 2 cm, and a roofed court gives full daylight if the roof
  leaves a slit of 1 cm at the far edge of the clearance. An entrance may open on a gap of 1 cm.
- A report gives just one overlap for each room. It gives one missing neighbor for each kind that a
  room lacks, even if `next_to` lists that kind twice.
- A juror may replace their ballot until its round closes. Others see who has voted, and how many
  votes each eliminated entry had, but never a ballot itself. A closed round's counts are shown even
  where they give a ballot away: if all voted against an entry, so did each juror. The same
  goes for the admission vote and its candidates' votes.
- A ballot with a number that isn't six digits gets 400, whoever sends it and whenever.
- More than half of the jurors have to sign. If a majority never votes or never signs, the names stay
  hidden for good.
- A competition that was saved before there was a `round_seconds` has 0. Its closed rounds, ranking
  and ballots stand, even if they'd break rule 11 or `min_against` today. A round that was open then is
  counted by today's rule, and shows the competition's `closes_at` as `closable_at`.
- A competition that was saved before there was a `waivable` has nothing waivable. Its saved reports
  show `admissible` false, and keep their faults, with no `limit` or `actual` and at most one missing
  neighbor for each room.
- A competition that was saved before there was an `also_called` has no other names.
- If one entry passes or is admitted, or none, there are no rounds, but the jury still has to sign.
- Signing twice counts once, and a signature is refused once the names are revealed.
- The names of entries that didn't pass are revealed too. Plans are never published.
- Sizes: a plan has up to 1,000 rooms, 2,000 doors and 200 stairs, on floors -20 to 200, and no
  coordinate or length is over 10 km. A brief has up to 200 requirements, each with up to 10 other names
  and 10 neighbors, and a name has up to 64 bytes. A title or an author has up to 200 characters, and a
  request with a brief or a plan up to 1 MiB.
- Quotas: a competition has up to 25 jurors and 1,000 entries. A member may announce 1,000
  competitions and enter 1,000.
