# Notes

## Open questions
- **Can a scheduled job that piles onto itself be the cause, if it does no more work than usual?**
  SPEC.md asks for such jobs to be recognized, and also says that an account whose processes merely
  lasted longer is never the cause. The second rule wins: the pileup is reported, but its account is
  only named as a contributor if it also launched more or did more work.
- **Is memory "work"?** It's taken to be. Launching bigger processes than usual can make an account
  a contributor. Holding the usual memory for longer can't.
- **What does the log look like?** SPEC.md gives no format, so it's CSV, as README.md describes. The
  log doesn't say how big the server is, so the command line does.

## Rules that must always hold
1. Spreading a process's usage over time neither loses nor invents any of it.
2. An account whose processes merely lasted longer, with no extra launches or work, is never named
   as the cause.
3. A period near the log's end is always marked incomplete.
4. Every period in which the rebuilt load overloads the server is part of an episode.
5. An account is never both blamed for an episode and listed as having suffered from it.
6. A record that can't be read is never skipped or guessed at, and the order of the records doesn't
   change the answer.
