# Notes

## Open questions about the spec
- **Should a request that times out get the wait for headers that can't be read?** An answer whose headers stall is due that wait, but the HTTP client reports it just as it does no answer at all. Both are retried a second after the minute's timeout, as before, since otherwise every timeout would cost a whole window. So if the window is over a minute, a stalled answer's wait is too short.

## Rules that must always hold
1. The API never gets more requests in any window than its published limit.
2. No request goes out during a wait that the API asked for.
3. A chosen link's fade is flagged if, and only if, it's deeper than the link's margin and a neighbour within the radius shares it, by the rules below. The neighbour needn't be chosen. Without `--link`, every link is chosen.
4. A fade's start, end and depth come from the link's own samples, and every sample belongs to at most one fade.
5. A link whose history couldn't be read in full is never passed as sound. The report names it.
6. A chosen link that lost its signal in a fade, has a silence in or beside one, or was silent on most days, never passes without a word.
7. With a store, the report is exactly what a fresh fetch of the same readings would give, however earlier runs ended. It may only differ in which of a link's impossible levels it names.
8. A link with a day that's neither kept whole nor fetched is never passed as sound.
9. Runs on one store, taken together, send no request during a wait or over the limit.
10. No link is flagged unless it was chosen.
11. A chosen link is always either audited or named as not audited. So is a needed neighbour whose two ends are usable.
12. A store never gives one NMS_URL's readings for another's.

## Other rules
- The management API is the one that README.md defines.
- Requests go one at a time, since a second could leave while a call for a wait was on its way back. So a slow API can keep a run below the limit.
- Without a store, a run counts only its own requests, and doesn't know of an earlier run's waits. It relies on the API to ask for a wait if others are using the limit up.
- A request counts against the limit from when it ended. One that timed out, after a minute, is taken not to reach the API any later.
- Until the limit is known, the request for it is repeated only if the API asks for a wait, and at most once in a window. Any other failure of it ends the run.
- Until a run reads the limit itself, a window is a minute, or the one that its store learned from the same API if that's longer.
- A 429 with no Retry-After is followed by a whole window of quiet. Retry-After is kept on any status, however long it is, and a date in it is measured by the API's Date header. Of several in one answer, the longest is kept.
- A Retry-After that isn't seconds or an HTTP date is a wait of 60 s or one window, whichever is longer, on any status. So is an empty one, and each such item of a list, as in `1, 30s`. If it comes before the run has read the limit, it's lengthened to the published window.
- An answer that begins, but whose headers can't be read, gets that same wait. They may contradict each other, break off, be too large or not be HTTP. A redirect whose body breaks off counts too, as the client gives none of its headers. Such an answer uses up a try, isn't retried if its headers were too large, and ends the run if it's to the request for the limit.
- After an answer that's lost, cut short or badly zipped, a 408 or a 5xx, a request is tried again 1, 2, 4 and 8 s later. A 429, or a 503 with Retry-After, uses up none of those tries, but a request is given up after 50 such waits. Each lasts at least a second, even if the API asks for less.
- When ten links in a row are given up like that, get a 401, or meet a lasting fault such as an untrusted certificate, the last listed link that needs a request and hasn't been asked for is tried. If it's lost in one of those ways too, no more are asked for, and the report covers those that were read or that the store has whole. Otherwise the run goes on, counting from zero.
- A link that needs no request breaks a row of lost links, unless the row already has ten.
- With `--link`, the chosen links are fetched first, in the API's order. Another link is only needed if it could corroborate a chosen one that has a fade past its margin, and then for the whole span, since its baseline is its median. Chosen links and neighbours count in the same row of lost links, and the last link that's tried is one that's needed by then.
- Links whose entries can't be used are named before the others that weren't audited, with or without `--link`.
- An id whose entry can't be used is still in the region's list, so choosing it gives exit code 3 and not 1.
- No link's history is fetched twice in a run, so a lost link isn't asked for again at the end. The order of fetching doesn't change the report's.
- A link isn't audited if its entry lacks a position or a margin from 0 to 200 dB, if it has no readings in the span, or if any level is outside -200 to 100 dBm. Such a link corroborates nothing.
- Pages are refused if a cursor is repeated. There's no limit on their number.
- A region with no links, or a list with an entry that has no id, gives no report. A link that's listed twice is taken from its first entry.
- Levels and margins are rounded to 0.01 dB. Of two samples with the same time, the lower is kept, and samples outside the span are ignored.
- The clear-sky baseline is the median of the link's own samples in the span.
- A null has no depth and flags nothing. It doesn't end a fade by itself, but nulls that leave over `--max-gap` between two levels do. A link with only nulls has no readings, and a reading with no `dbm` is a null.
- If a link's margin is below `--threshold`, the margin is its threshold, for its silences too. A margin of 0 is a real one.
- A span ends at the midnight after its last day, even if that's still to come. So a link whose latest level is faded can have a silence after it.
- Two fades overlap if they have an instant in common. For that alone, each runs on past its last sample, up to but not including its link's next level or `--max-gap` later, whichever comes first.
- A neighbour shares a fade if it has an overlapping one, which is deeper than `--threshold` and whose last sample is at most 24 hours after its first. A fade that's shallower or longer can still be flagged itself.
- A link with the same two ends, in either order, shares nothing. Ends are compared as the numbers that were entered, with no rounding to metres.
- Only the region's links can corroborate, so a fade at its edge has fewer chances of being shared.
- Distance is between the midpoints of two paths, so two long links that share a mast may not be neighbours. An end that's entered as 0, 0 is believed.
- A neighbour's fade needn't exceed its own margin, and a neighbour exactly at the radius counts.
- Links are ranked by how far they went past their margin, events by depth and then time, and neighbours by distance. Each neighbour is shown with the deepest of its fades that corroborate the event.
- With a store, a link has one query for each unbroken stretch of the days that it lacks, earliest first. Readings outside a query's days are ignored.
- A query's days are kept once its last page has come, even those with no readings. If it fails or has an impossible level, even on a day that's too recent to keep, none of it is kept and the link's later queries aren't made. Its earlier ones stay kept.
- A region's list is kept once all its pages have come and each entry has an id, even if it's empty. If the new list can't be written, the old one is dropped, so that `--offline` doesn't use old margins.
- A store belongs to an NMS_URL from when it first keeps a list or a day. A slash at the end of the address's path makes no difference, and nor does the token. Any difference in the query does, even in its order or its escapes, and so does a bare `?`.
- An offline run has the store to itself, like any other.
- A wait is written to the store before it's announced. The next run keeps it, whatever its NMS_URL.
- A run stays quiet until a window after the last one on its store finished, or for a whole window if that one was killed. It goes by the window that was last published, and stays quiet for longer if the new one is longer. After a run that never connected, or that asked another API, the request for the limit goes out before that quiet. For this, addresses that differ only in their query are one API.
- If the store's record of the last run is lost, so is the window that it learned, and a run first stays quiet for a minute. If the record is there but can't be written, it stays quiet for a window.
- A run that can't record its finish keeps the store locked after its report, saying why, for a window or until its wait is over.
- The time since the last run is the shorter of what the date and the machine's uptime show. So setting the date doesn't shorten a wait, but time that the machine spent asleep may not count.
- Damage to a link's file loses all of that link's days. A file that can't be read counts as not kept too, and neither gets a warning.
