# Reviews

All that the two reviews below found has since been fixed or settled. README.md's Limits has what
stays as it was.

## 2027-01-07, after `--link` (eb0d0ea)

I ran the built program against a local API. `hill` and `vale` are the links in TICKET.md's cases,
and the span is 2026-11-03 unless it's given.

### Bug: the request for the limit is repeated too soon, though the store knows the window

It needs a window of over a minute, and a wait in answer to `/limit`.

**Input.** Run with `--store season`, so that the store learns the limit. Run it again at once, and
have the API answer that run's first `/limit` with a 429, as in the table.

| Published limit | The 429's Retry-After | Right: `/limit` again after | What it did |
|-|-|-|-|
| 1 in 70 s | `1` | 70 s | Asked after 60 s, so the API got 2 requests in one window |
| 600 in 90 s | none | 90 s | Announced a wait of 60 s, then sent `/limit` and `/links` |
| 600 in 90 s | `30s`, which can't be read | 90 s | Announced a wait of 60 s, then sent `/limit` |

**Why.** Runs on one store must send no request over the limit or during a wait (NOTES.md, rules 1,
2 and 9). By NOTES.md, the last two answers each mean a whole window of quiet. README.md only lets a
window be a minute "until a run on the store has learned the limit", and one had: each second run
began by staying quiet for the full 70 or 90 s.

### For the owner to decide

These follow the written rules, or are given as limits. I saw each, and each could hurt a user.

*A wrong verdict, with exit code 0 and no warning*
1. **`--link` is silent about a neighbour whose entry can't be used.** Give `vale` a `margin_db` of
   null. `--link hill` says that its 36 dB fade was "left out as no neighbour shared" it, though
   `vale` did. A whole audit names `vale` and exits 3, and so does `--link hill` if `vale` answers 404.
2. **A lasting drop passes for rain if its link is polled hourly.** Over ten days, `vale` is 10 dB
   down for three, and `hill` has one lone dip in them. With `vale` polled every 15 minutes, `hill`
   isn't flagged. Polled hourly, it is, as the default `--max-gap` makes each sample a fade of its own.
3. **A lost signal can pass as sound.** A link that goes from clear sky straight to null isn't named,
   and nor is one that's polled hourly and goes from -60 to null. If it's the neighbour that goes
   straight to null, the other link's fade is left out as a lone dip.
4. **A link that's 36 dB down for 13 hours has no fade** in an audit of that day. A planner is likely
   to give `--link` just the day of a complaint.
5. **Readings that come over a day late are never seen with a store.** With only `hill`'s first hour
   there on the first run, later runs pass it as sound, although the API now has its fade.

*Requests*

6. **Without a store, runs don't share the limit.** Two runs of `--link hill` in a row sent 8 requests
   in a second, at a limit of 4 a minute. `--link` makes runs in quick succession likelier.
7. **A wait is missed if the headers, or a redirect's body, break off.** With `Retry-After: 30`
   already received, the next request went out after 1 s.
8. **An absurd wait blocks the store's later runs.** After a Unix time in Retry-After, the next run
   stays quiet for 57 years. README.md doesn't say how to clear that and keep the histories.
9. **Dead links can cost the whole audit.** With the first ten and the last of 30 answering 401, the
   19 good ones weren't asked for. Endless new cursors also use the whole limit, with no word.

*Wording*

10. NOTES.md says that a null "doesn't end a fade". Two do at quarter hours, since they leave a
    silence of 45 minutes: -76, null, null, -76 is counted as two fades. The link is named to check.

### What else I tried, and found right
- 3,000 runs on 200 random regions, against a model of my own: the whole report, the exit code and
  which links were fetched. They mixed options, `--link`, a store filled piecemeal, `--offline`, nulls,
  ties, shuffled and repeated readings, the 180th meridian and the north pole.
- Extreme options and dates, and ids, regions and cursors with URL, control and non-ASCII characters.
- Each form of Retry-After, cut and stalled answers, gzip, odd JSON, and closed idle connections.
- A store that was cut short, copied, nested, reached by a link or removed in use. Runs that started
  together, and four kinds of signal during a wait, followed by a restart.
- 60,000 links took 32 s, and two links of 3.5 million samples each took 2 s. With 5,000 links that
  are all neighbours and have 100 fades past the margin each, an offline audit took 21 s. I stopped it
  after 100 s with `--worst 100` or `--threshold 40`, but don't take that region for a real one.

I didn't try https, or a store that the user can't write to.

## 2027-01-07, a second look (caa7da4)

The code hasn't changed, so the bug above is still open. I ran the built program against a local API,
with TICKET.md's links and span unless others are given.

### Bug 1: a store gives one API's readings for another, if the two NMS_URLs differ in their query

**Input.** A query in NMS_URL is accepted, and sent with every request. Have `?network=live` serve
TICKET.md's readings, and `?network=lab` serve the same links at a steady -40 dBm.

    NMS_URL='http://127.0.0.1:PORT/api?network=lab'  tmp/main --region north --from 2026-11-03 --to 2026-11-03 --store season
    NMS_URL='http://127.0.0.1:PORT/api?network=live' tmp/main --region north --from 2026-11-03 --to 2026-11-03 --store season

**Right.** The second run exits 2, since README.md says that a store is refused if it "was filled from
a different NMS_URL". NOTES.md only excuses a final slash and the token. A different scheme, host,
port or path is refused.

**What it did.** It asked for no levels, printed `Links: 3 audited, 0 flagged, 0 not audited`, and
exited 0 with no warning. Without `--store`, that command flags `hill`, so this also breaks rule 7.
Adding a query to an address that had none goes unnoticed too. With a wider span, the run adds its own
days to the other API's, and `--offline` then reports on the mixture.

### Bug 2: a wait is missed if the 429's headers come whole, but disagree about its body

It needs a faulty server or proxy.

**Input.** At 600 requests in 60 s, answer the first `/levels` with a 429 that has `Retry-After: 30`
and either `Transfer-Encoding: chunked` twice, or two different values of `Content-Length`.

**Right.** No request for 30 s, by SPEC.md and rule 2. README.md only excuses headers that break off.

**What it did.** It announced no wait, asked again after 1 s, and went straight on to the other links.

### Bug 3 (slight): a store can change which impossible level the report names

**Input.** The API lists readings newest first, and `moor` reads -999 at 01:00 on both 2026-11-01 and
2026-11-03. Audit 2026-11-02 with `--store season`, and then 2026-11-01 to 2026-11-03.

**Right.** Exactly the report of a fresh fetch (rule 7), which names the level on 2026-11-03.

**What it did.** It named the one on 2026-11-01. The verdicts and the exit code were the same.

### For the owner to decide

These follow the written rules, and aren't in the list above. I saw each.

*A wrong verdict, with exit code 0 and no warning*

11. **Missing polls in a fade aren't treated like nulls.** `hill` reads -65, has no readings for three
    polls, and reads -65 again, while `vale` fades. It passes as sound. With nulls for those polls it's
    named to check. So a link that can't be polled while it's down is missed just when it matters.
12. **A lasting drop passes for rain if it's cut short, even at quarter hours.** `vale` is 10 dB down
    from 4 to 6 November, and `hill` has a lone dip at noon on the 4th. For 1 to 10 November, `hill`
    isn't flagged. It is if the span ends on the 4th, or if `vale` misses two polls at 18:00 that day.
13. **Two days at 4 dB down swallow what happens in them.** In a span of ten days, if `vale` is that
    low and then drops to 20 dB down in the rain with `hill`, `hill`'s fade is left out as a lone dip.
    If `hill` is that low, its lone 36 dB dip is flagged because of a shower at `vale` 43 hours later.
14. **`--link` doesn't say that the only neighbour was silent.** With `vale` reporting on 1 of 10 days,
    `--link hill` just leaves `hill`'s fade out as unshared. A whole audit names `vale` to check.
15. **One empty answer is kept for good.** If the API once gives no readings for `hill`'s wet day, that
    run names it and exits 3. A later audit of ten days on that store passes it, though the API has
    the fade. That's like case 5, but needs only a passing fault.

*Time and access*

16. **A partly filled store can keep a run from giving up on a dead API.** With every tenth of 30 links
    kept and `/levels` answering 502, all 27 others were tried, at 15 s each. At that rate, 5,000
    links would take 19 hours.
17. **A daily limit allows a store one run a day.** At 100,000 requests in 86,400 s, a run that sent
    three made the next announce 24 hours of quiet, although it needed no levels.
18. **Over https, a whole answer with no length is refused** unless the server ends TLS with a
    `close_notify`. The run exits 1 and says to "set Request.allow_close_delimited", which a user can't.

### What else I tried, and found right
- https with TLS 1.2 and 1.3, a private CA in SSL_CERT_FILE, an untrusted certificate and a wrong name.
  Waits were kept across a reset, a bad TLS record, a 103, and folded, large or sloppy headers.
- The pace as the server saw it, for seven limits from 1 in 1 s to 600 in 10 s, with slow answers, lost
  ones and waits. None was exceeded, and no run was much slower than its limit.
- A store filled a day at a time in random order, for 60 days up to today, against a fresh fetch.
  Times with offsets and nanoseconds at midnight, and entries with repeated names or deep nesting.
- A store with writes that fail for their size, names that aren't UTF-8, or a pipe, a folder or a
  symbolic link in place of an entry. Links inside a store aren't followed, and an online run warns.
- Signals during a request, a run suspended for over a minute with a 429 on its way, closed or full
  standard streams, pages with no `items`, and limits at and past their bounds.

I couldn't try a store that the user lacks permission to write to, as my user could write regardless.
