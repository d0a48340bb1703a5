# Notes

## Open questions
- **Should a replay check the path after its last fault?** The spec says that a rerun that strays
  from its recorded path is nondeterminism. So a failure's schedule covers its whole run, and a
  replay checks all of it. Mended recovery code takes another path on purpose, so the user can ask
  for a schedule that stops checking at the last fault.
- **What becomes of the search after nondeterminism?** The spec only says that it's reported. The
  search fails at once and gives no report, since neither its coverage nor its schedules could be
  trusted.

## Rules that must always hold
1. If I'm told that the search is complete, every combination of faults that my test can reach
   within the limit has run, including faults in recovery code and at each visit to a mark.
2. No combination runs twice.
3. No run gets more faults than I allowed.
4. Every failing run is reported, with a schedule that replays it, even after being saved as text.
5. A rerun that strays from its recorded path is reported as nondeterminism, and never as a verdict.
   A deterministic test is never accused.
6. The search never goes over my budget, and says that it's incomplete exactly when something was
   left untried.
