# Notes

## Open questions
- **When do retries stop after a satellite's last scheduled pass?** SPEC.md doesn't say. Retrying
  for ever would run into a pass that the package was never told of. So a schedule says `until`
  when it's complete, and a handler that's still owed then is reported as unfinished, not expired.
- **What of a handler that's in the middle of its work when the next pass opens?** It's canceled,
  and reported as expired. Stet's cancels end waits, and don't cut code off between two steps, so a
  handler has to stop once a wait tells it that it's canceled.
- **Is a handler run again if a shutdown interrupts it?** If it fails, yes. If it returns normally,
  nobody can tell how much of its work it did. "Runs once" wins, so it's reported as `cut_short`,
  and isn't run again.

## Rules that must always hold
1. A handler never runs while a pass of its satellite is open.
2. Every handler gets its turn after every pass of its satellite, and once it has succeeded, it
   never runs for that pass again.
3. A handler that fails is tried again, never sooner than its spacing, until that satellite's next
   pass opens. Then it's reported as expired.
4. Only chunks that arrived are acknowledged, and all of them are: the received ranges are sorted
   and disjoint, and their total length is the number of set bits.
5. The missing ranges are exactly the rest of the file.
6. The report lists every pass, and says what really happened to each of its handlers.
