// Reads how long an answer asks us to keep quiet.
import time
import web
import ./exchange { Reply }

// A wait that can't be read lasts this long, or for a window if that's longer.
const min_unreadable_wait = 60s

// If any part of the wait couldn't be read, its length depends on the window that it was read with.
pub data Wait { length: Duration, has_unreadable_part: Bool }

fn is_digits(text: [u8]) -> Bool { not text.is_empty() and text.all(byte => byte.is_digit()) }

// Reads one value of Retry-After, which is a number of seconds or a date. `Response.retry_after`
// won't do, as it only reads an answer's first.
fn named_wait(value: [u8], now: Moment) -> Duration? {
  if value.parse_digits(10) is some(seconds) { return Duration.from_seconds(seconds) }
  if time.parse_http(value, now) is some(date) { return max(date - now, 0s) }

  // What's left is a number with a fraction, which is rounded up, or one that's too large to count.
  (whole, after_point) = value.cut('.')
  fraction = after_point else "0".bytes
  if not is_digits(whole) or not is_digits(fraction) { return none }
  seconds = whole.parse_digits(10) else return forever
  Duration.from_seconds(seconds) + if fraction.trim_chars("0").is_empty() { 0s } else { 1s }
}

// Reads one Retry-After header, in which a proxy may have joined several with commas. A date has a
// comma of its own, so a part is first tried together with the next.
fn header_waits(header: [u8], now: Moment) -> List<Duration?> {
  if not header.has(',') { return [named_wait(header, now)] }
  parts = header.split(',').map(part => copy part.trim())
  var waits = List<Duration?>(), at = 0
  while at < parts.size {
    if parts.get(at + 1) is some(rest)
        and named_wait(concat([parts[at], ", ", rest]), now) is some(wait) {
      waits.push(wait)
      at += 2
    } else {
      waits.push(named_wait(parts[at], now))
      at += 1
    }
  }

  waits
}

// A date is measured by the API's own clock, since ours may be ahead of it.
fn api_time(headers: web.Headers, now: Moment) -> Moment {
  time.parse_http(headers.get("date") else "", now) else now
}

// Returns each wait that an answer names, with none for one that can't be read. `Headers.all` won't
// do, as it leaves out a value that isn't UTF-8.
fn named_waits(reply: Reply, now: Moment) -> List<Duration?> {
  claim if reply.head is :unreadable { result.has(none) }
  claim if reply.head is :readable(headers) {
    every (name, value) in headers.raw() {
      if name.equals_no_case_ascii("retry-after") and not value.has(',') {
        result.has(named_wait(value, api_time(headers, now)))
      }
    }
  }

  headers = match reply.head {
    :readable(given) => given
    :unreadable => return [none]
    :no_answer => return []
  }

  api_now = api_time(headers, now)
  var waits = List<Duration?>()
  for (name, value) in headers.raw() {
    if name.equals_no_case_ascii("retry-after") { waits.append(header_waits(value, api_now)) }
  }

  waits
}

// Returns the longest wait that an answer asks for. A 429 with no Retry-After gets a whole window.
pub fn asked_wait(reply: Reply, window: Duration, now: Moment) -> Wait? {
  claim if reply.answer.status() == 429 { result is not none }
  claim if reply.head is :readable(headers) {
    every (name, value) in headers.raw() {
      if name.equals_no_case_ascii("retry-after")
          and value.parse_digits(10) is some(seconds)
          and seconds <= 1_000_000_000 {
        result is some(wait) and wait.length >= Duration.from_seconds(seconds)
      }
    }
  }

  // **A wait that can't be read isn't taken for none,** and nor are headers that can't.
  claim if reply.head is :unreadable {
    result is some(wait) and wait.length >= 60s and wait.length >= window
  }

  claim if reply.head is :readable(headers) {
    every (name, value) in headers.raw() {
      if name.equals_no_case_ascii("retry-after")
          and not value.has(',')
          and named_wait(value, api_time(headers, now)) is none {
        result is some(wait) and wait.length >= 60s and wait.length >= window
      }
    }
  }

  named = named_waits(reply, now)
  lengths = named.map(wait => wait else max(min_unreadable_wait, window))
  if lengths.max() is some(length) { return Wait { length, has_unreadable_part: named.has(none) } }
  if reply.answer.status() != 429 { return none }
  Wait { length: window, has_unreadable_part: false }
}
