# Notes

## Rules that must always hold
1. The API never gets more requests in any window than its published limit, from one run or from all the runs on one store together.
2. No request goes out during a wait that the API asked of this run, or of an earlier one on its store.
3. A fade is flagged if, and only if, its link was chosen, it's deeper than the link's margin, and a neighbour within the radius shares it. The neighbour needn't be chosen. Without `--link`, every link is chosen.
4. A fade's start, end and depth come from the link's own samples, and every sample belongs to at most one fade.
5. A chosen link is either audited, with every day of the span kept whole or fetched in full, or named as not audited. So is a needed neighbour whose two ends are usable.
6. A chosen link that lost its signal in a fade, has a silence in or beside one, or was silent on most days, never passes without a word.
7. With a store, the report is exactly what a fresh fetch of the same readings from the same NMS_URL would give, however earlier runs ended. It may only differ in which of a link's impossible levels it names.

## Other rules

### Requests
- Requests go one at a time, since a second could leave while a call for a wait was on its way back. So a slow API can keep a run below the limit. A request that timed out is taken not to reach the API any later.
- The request for the limit is only repeated if the API asks for a wait. Any other failure of it ends the run.
- Retry-After is kept on any status, and a date in it is measured by the API's Date header. Of several in one answer, the longest is kept. A 429 without one is a wait of a whole window.
- A Retry-After that isn't seconds or an HTTP date is a wait of 60 s or one window, whichever is longer. So is an empty one, and each such item of a list, as in `1, 30s`. If it comes before the run has read the limit, it's lengthened to the published window.
- So is an answer whose headers contradict each other, break off, are too large or aren't HTTP, and a redirect whose body breaks off. Such an answer uses up a try, isn't retried if its headers were too large, and ends the run if it's to the request for the limit.
- After an answer that's lost, cut short or badly zipped, a 408 or a 5xx, a request is tried again 1, 2, 4 and 8 s later. A 429, or a 503 with Retry-After, uses up none of those tries, but a request is given up after 50 such waits. Each lasts at least a second.
- A link counts toward a row of ten lost links if its request is given up, gets a 401, or meets a lasting fault such as an untrusted certificate. Any other link starts the count again, except that one that needs no request leaves a row of ten as it is. Links that the store has whole are still audited after the API is given up.
- With `--link`, a comma is part of an id, and the chosen links are fetched in the API's order, and a needed neighbour is fetched for the whole span. Both kinds count in the same row of lost links, and the last link that's tried is one that's needed by then.

### Links and readings
- A region with no links, or a list with an entry that has no id, gives no report, and nor does `--offline` if the store has no list. A link that's listed twice is taken from its first entry. Pages are refused if a cursor is repeated.
- A link isn't audited if its entry lacks a position or a margin from 0 to 200 dB, if it has no levels in the span, or if any level is outside -200 to 100 dBm. If such a link is chosen, the exit code is 3 and not 1. The levels of a link whose entry can't be used aren't asked for.
- Levels and margins are rounded to 0.01 dB. Of two levels with the same time, the lower is kept. Readings outside a query's days are ignored.
- A reading with no `dbm` is a null, and a null is dropped if its time also has a level or an earlier null. A null has no depth and doesn't end a fade by itself, but nulls that leave over `--max-gap` between two levels do.
- A link's polling interval is the median time between its readings, or the shorter of two middle ones. A silence can also run from the span's start or to its end. A span ends at the midnight after its last day, even if that's still to come. So a link whose latest level is faded can have a silence after it.

### Findings
- Two fades overlap if they have an instant in common. A neighbour's fade needn't exceed its own margin, and a fade that's too shallow or too long to corroborate another can still be flagged itself.
- Only the region's audited links can corroborate, and one that's exactly at the radius counts. Ends are the same if the numbers that were entered are, in either order. An end at 0, 0 is believed.
- Links are ranked by how far they went past their margin, and events by depth and then time. The other lists keep the API's order, except that links whose entries can't be used come first among those that weren't audited.

### The store
- A store's entries begin with `fade-audit`, and others in its folder are left alone. Neither the token nor NMS_URL is written, `--offline` ignores both and never waits, and a killed run never leaves the store locked.
- Kept days serve any region, span and options. A link's lacking days are asked for earliest first. A query's days are kept once its last page has come, even those with no readings. If it fails or has an impossible level, even on a day that's too recent to keep, none of it is kept, but the link's earlier queries stay kept.
- A region's list is kept once all its pages have come and each entry has an id, even if it's empty. If the new list can't be written, the old one is dropped, so that `--offline` doesn't use old margins.
- Damage to a link's file loses all of that link's days. A file that can't be read counts as not kept too, and neither gets a warning.
- A store belongs to an NMS_URL from when it first keeps a list or a day. A slash at the end of the path makes no difference, and nor does the token. Any difference in the query does, even its order, its escapes or a bare `?`.
- A run keeps the last one's wait whatever its NMS_URL. It also stays quiet until a window after that one finished, or for a whole window if it was killed, and for longer if the window has grown since. If that one never connected, or asked another API, the request for the limit goes out before this quiet. For this, addresses that differ only in their query are one API.
- If the last run's record is lost, so is its window, and a run first stays quiet for a minute. A run that can't record its start on a store that has been used stays quiet for a window. One that can't record its finish keeps the store locked after its report, saying why, for a window or until its wait is over.
- The time since the last run is the shorter of what the date and the machine's uptime show. So setting the date doesn't shorten a wait, but time that the machine spent asleep may not count.
