# Notes

## Open questions about the spec
- **May the jury rank a plan that misses a requirement?** The spec only says which plans never
  pass. Here a plan passes only if it meets every requirement too, and only those that pass are
  voted on and ranked. Jurors still see the others' reports. So that this surprises nobody, an
  architect can try a plan against the requirements before closing.
- **How many jurors have to sign?** Here more than half, so that one who is absent can't hold up the
  result. If a majority never votes or never signs, the names stay hidden for good.
- **How does a round eliminate entries?** The spec gives no method. README.md has the one chosen.

## Rules that must always hold
1. A plan with overlapping rooms never passes the check.
2. A plan with a room that can't be reached from an entrance never passes the check.
3. Areas are exact, and no room is counted toward two requirements.
4. Nobody else sees my plan before closing, and nobody can change it afterward.
5. Nobody learns who drew a plan until the jury has signed the ranking.
6. The ranking can't change once names are revealed.
7. Every entry is measured against the same requirements, and judged by the jury that was announced.
