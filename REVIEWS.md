# Reviews

## 2027-01-07, after `--link` (eb0d0ea)

I ran the built program against a local API. `hill` and `vale` are the links in TICKET.md's cases,
and the span is 2026-11-03 unless it's given.

### Bug: the request for the limit is repeated too soon, though the store knows the window

It needs a window of over a minute, and a wait in answer to `/limit`.

**Input.** Run with `--store season`, so that the store learns the limit. Run it again at once, and
have the API answer that run's first `/limit` with a 429, as in the table.

| Published limit | The 429's Retry-After | Right: `/limit` again after | What it did |
|-|-|-|-|
| 1 in 70 s | `1` | 70 s | Asked after 60 s, so the API got 2 requests in one window |
| 600 in 90 s | none | 90 s | Announced a wait of 60 s, then sent `/limit` and `/links` |
| 600 in 90 s | `30s`, which can't be read | 90 s | Announced a wait of 60 s, then sent `/limit` |

**Why.** Runs on one store must send no request over the limit or during a wait (NOTES.md, rules 1,
2 and 9). By NOTES.md, the last two answers each mean a whole window of quiet. README.md only lets a
window be a minute "until a run on the store has learned the limit", and one had: each second run
began by staying quiet for the full 70 or 90 s.

### For the owner to decide

These follow the written rules, or are given as limits. I saw each, and each could hurt a user.

*A wrong verdict, with exit code 0 and no warning*
1. **`--link` is silent about a neighbour whose entry can't be used.** Give `vale` a `margin_db` of
   null. `--link hill` says that its 36 dB fade was "left out as no neighbour shared" it, though
   `vale` did. A whole audit names `vale` and exits 3, and so does `--link hill` if `vale` answers 404.
2. **A lasting drop passes for rain if its link is polled hourly.** Over ten days, `vale` is 10 dB
   down for three, and `hill` has one lone dip in them. With `vale` polled every 15 minutes, `hill`
   isn't flagged. Polled hourly, it is, as the default `--max-gap` makes each sample a fade of its own.
3. **A lost signal can pass as sound.** A link that goes from clear sky straight to null isn't named,
   and nor is one that's polled hourly and goes from -60 to null. If it's the neighbour that goes
   straight to null, the other link's fade is left out as a lone dip.
4. **A link that's 36 dB down for 13 hours has no fade** in an audit of that day. A planner is likely
   to give `--link` just the day of a complaint.
5. **Readings that come over a day late are never seen with a store.** With only `hill`'s first hour
   there on the first run, later runs pass it as sound, although the API now has its fade.

*Requests*

6. **Without a store, runs don't share the limit.** Two runs of `--link hill` in a row sent 8 requests
   in a second, at a limit of 4 a minute. `--link` makes runs in quick succession likelier.
7. **A wait is missed if the headers, or a redirect's body, break off.** With `Retry-After: 30`
   already received, the next request went out after 1 s.
8. **An absurd wait blocks the store's later runs.** After a Unix time in Retry-After, the next run
   stays quiet for 57 years. README.md doesn't say how to clear that and keep the histories.
9. **Dead links can cost the whole audit.** With the first ten and the last of 30 answering 401, the
   19 good ones weren't asked for. Endless new cursors also use the whole limit, with no word.

*Wording*

10. NOTES.md says that a null "doesn't end a fade". Two do at quarter hours, since they leave a
    silence of 45 minutes: -76, null, null, -76 is counted as two fades. The link is named to check.

### What else I tried, and found right
- 3,000 runs on 200 random regions, against a model of my own: the whole report, the exit code and
  which links were fetched. They mixed options, `--link`, a store filled piecemeal, `--offline`, nulls,
  ties, shuffled and repeated readings, the 180th meridian and the north pole.
- Extreme options and dates, and ids, regions and cursors with URL, control and non-ASCII characters.
- Each form of Retry-After, cut and stalled answers, gzip, odd JSON, and closed idle connections.
- A store that was cut short, copied, nested, reached by a link or removed in use. Runs that started
  together, and four kinds of signal during a wait, followed by a restart.
- 60,000 links took 32 s, and two links of 3.5 million samples each took 2 s. With 5,000 links that
  are all neighbours and have 100 fades past the margin each, an offline audit took 21 s. I stopped it
  after 100 s with `--worst 100` or `--threshold 40`, but don't take that region for a real one.

I didn't try https, or a store that the user can't write to.
