# Notes

## Open questions about the spec
- **Which management API?** The spec names none, so README.md defines a small one.
- **Where does the clear-sky baseline come from?** It's taken to be the median of the link's own samples in the span. If a link was faded for over half of the span, its fades look too shallow, so audit weeks and not one wet day.
- **Between which points is a neighbour's distance measured?** Between the midpoints of the two paths. Two long links that share a mast may therefore not be neighbours.
- **Can a link outside the region corroborate?** No, since only the region's links are fetched. A fade at the region's edge has fewer chances of being shared.
- **Do fades overlap if their links are polled at different moments?** Only if their spans, from first to last faded sample, share an instant. No slack is added, so two very short fades that were polled a minute apart don't.
- **May requests run side by side?** They don't. A second request could leave while the API's call for a wait was on its way back, which would break rule 2. So a slow API can keep a run below the limit.

## Rules that must always hold
1. The API never gets more requests in any window than its published limit.
2. No request goes out during a wait that the API asked for.
3. A fade is flagged if, and only if, it's deeper than its link's margin and another link within the radius has an overlapping fade.
4. A fade's start, end and depth come from the link's own samples, and every sample belongs to at most one fade.
5. A link whose history couldn't be read in full is never passed as sound. The report names it.
