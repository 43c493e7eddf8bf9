// The API here is a scripted peer on a simulated network, so the times are those that it sees.
import client
import fake_net
import gzip
import test_peers { Step, with_peers }

with fake_net, Http = client.new_pool(quiet: true)

// An answer that leaves the connection open.
fn reply(status: Int, headers: Str = "", after_ms: Int = 0) -> List<Step> {
  [test_peers.send(after_ms, "HTTP/1.1 {status} X\r\n{headers}content-length: 1\r\n\r\n7")]
}

fn hang_up() -> List<Step> { [Step { action: :close }] }

// `arrivals` has the time in milliseconds at which each request reached the API.
data Run { results: List<Text>, arrivals: List<Int> }

// Makes `count` calls. The API follows `script`, and then answers every request.
fn run(
  limit: WindowLimit,
  count: Int,
  script: [List<Step>],
  dials: List<fake_net.ConnectOutcome> = [],
) -> Run {
  var arrivals = List<Int>()
  outcome = with_peers(
    100h,
    [test_peers.Server { port: 80, dials }],
    [],
    (event, received) => {
      if test_peers.read_http_message(edit received) is none { return [] }
      arrivals.push(event.at_ms)
      script.get(arrivals.size - 1) else reply(200)
    },
    () => get_many(limit, count),
  )

  Run { results: outcome.result else panic("the calls didn't end"), arrivals }
}

fn get_many(limit: WindowLimit, count: Int) -> List<Text> {
  var connection = Connection.new(web.site("http://nms:80"), none), results = List<Text>()
  connection.set_limit(limit)
  for _ in 0..count {
    results.push("{connection.get<Int>("/n")}" catch e { Text(e.reason()) })
  }

  results
}

// The whole seconds from the first request to each later one.
fn Run.later_seconds(self) -> List<Int> { @arrivals[1..].map(at => (at - @arrivals[0]) / 1000) }

const generous = WindowLimit { n: 100, per: 20s }

test "requests use the whole limit, and no more" {
  expect run(WindowLimit { n: 3, per: 10s }, 7, []).later_seconds() == [0, 0, 10, 10, 10, 20]
}

test "a request that's slow to connect doesn't crowd the next one" {
  expect run(WindowLimit { n: 1, per: 10s }, 2, [], dials: [:delay(8_000), :delay(0)])
      .later_seconds()
    == [10]
}

test "a request that's repeated after its connection closed is counted too" {
  calls = run(WindowLimit { n: 2, per: 10s }, 2, [reply(200), hang_up()])
  expect calls.results == ["7", "7"] and calls.later_seconds() == [0, 10]
}

test "a redirect isn't followed, as the pacer wouldn't count that" {
  expect run(generous, 1, [reply(each(301, 302, 307), "location: /m\r\n")]).arrivals.size == 1
}

test "a wait is kept, whichever status asks for it" {
  expect run(generous, 2, [reply(each(429, 503, 500, 404, 200), "retry-after: 45\r\n")])
      .later_seconds()[0]
    == 45
}

// A gateway may add its own to the API's, and a proxy may join the two.
test "of two waits in one answer, the longer is kept" {
  headers = each("retry-after: 1\r\nretry-after: 45\r\n", "retry-after: 1, 45\r\n")
  expect run(generous, 1, [reply(each(429, 503), headers)]).later_seconds() == [45]
}

type Wording = seconds | fraction | date

fn worded(seconds: u8, wording: Wording) -> Text {
  match wording {
    :seconds => "{seconds}"
    :fraction => "{seconds}.0"
    :date => "Mon, 01 Jan 2001 00:0{seconds / 60}:{(seconds % 60).zero_pad(2)} GMT"
  }
}

// Each wait says whether it's joined to the header before it, or has a header of its own.
test "the longest wait in an answer is kept, however its waits are written" (
  waits: List<(u8, Wording, Bool)>,
) {
  var headers = "date: Mon, 01 Jan 2001 00:00:00 GMT\r\nretry-after: 1"
  for (seconds, wording, is_joined) in waits {
    headers += if is_joined { ", " } else { "\r\nretry-after: " }
    headers += worded(seconds, wording)
  }

  longest = max(waits.map(wait => Int(wait.0)).max() else 0, 1)
  expect run(generous, 2, [reply(each(200, 429, 503), "{headers}\r\n")]).later_seconds()[0]
    == longest
}

type Garbling = with_unit | negative | empty | other_zone | weekday_alone | not_utf8

fn Garbling.value(self) -> List<u8> {
  match self {
    :with_unit => copy "30s".bytes
    :negative => copy "-5".bytes
    :empty => []
    :other_zone => copy "Mon, 01 Jan 2001 00:00:30 CET".bytes
    :weekday_alone => copy "Mon".bytes
    :not_utf8 => ['3', '0', 0xa0, 's']
  }
}

// The garbled wait is put among the others. They're all joined in one header, or each has its own.
test "a wait that can't be read is a minute or a window, whatever the status and the other waits" (
  garbling: Garbling,
  earlier: List<(u8, Wording)>,
  later: List<(u8, Wording)>,
  is_joined: Bool,
) {
  separator = if is_joined { ", " } else { "\r\nretry-after: " }
  answer = concat([
    "HTTP/1.1 {each(200, 302, 404, 429, 500, 503)} X\r\ndate: Mon, 01 Jan 2001 00:00:00 GMT\r\nretry-after: ",
    earlier.map(((seconds, wording)) => worded(seconds, wording) + separator).join(""),
    garbling.value(),
    later.map(((seconds, wording)) => separator + worded(seconds, wording)).join(""),
    "\r\ncontent-length: 1\r\n\r\n7",
  ])

  window = each(20, 90)
  longest = ((earlier + later).map(wait => Int(wait.0)) + [60, window]).max()
  calls = run(WindowLimit { n: 100, per: 1s * window }, 2, [[Step { action: :send(answer) }]])
  expect calls.later_seconds()[0] == longest
}

test "a wait of over a day isn't cut short" {
  expect run(generous, 1, [reply(429, "retry-after: 100000\r\n")]).later_seconds() == [100_000]
}

test "a wait that's too long to count isn't taken for a short one" {
  seconds =
    each("9223372036854", "9223372036854775807", "9223372036854775807.5", "99999999999999999999999")
  var http = web.FakeHttp { replies: [web.reply(429, "", [("retry-after", seconds)])] }
  with Http = edit http { _ = tasks.within(10_000h, () => get_many(generous, 2)) }

  expect http.sent.size == 1
}

test "a wait until a date is measured by the API's clock" {
  headers = "date: Mon, 01 Jan 2001 00:00:00 GMT\r\nretry-after: Mon, 01 Jan 2001 00:01:30 GMT\r\n"
  expect run(generous, 1, [reply(429, headers)]).later_seconds() == [90]
}

test "a 429 with no Retry-After is followed by a whole window of quiet" {
  expect run(generous, 1, [reply(429)]).later_seconds() == [20]
}

test "a wait that can't be read uses up no tries, like any other" {
  calls = run(generous, 1, List.filled(6, reply(each(429, 503), "Retry-After: soon\r\n")))
  expect calls.results == ["7"] and calls.later_seconds() == [60, 120, 180, 240, 300, 360]
}

test "a wait is kept when its body breaks off" {
  head = "HTTP/1.1 429 X\r\nretry-after: 45\r\ncontent-length: 99\r\n\r\n"
  expect run(generous, 1, [[test_peers.send(0, head)] + hang_up()]).later_seconds() == [45]
}

test "a wait is kept when a 200 breaks off, or a refusal's body isn't the gzip that it says" {
  broken = [test_peers.send(0, "HTTP/1.1 200 X\r\nretry-after: 45\r\ncontent-length: 99\r\n\r\n")]
  mislabelled = reply(each(429, 503), "retry-after: 45\r\ncontent-encoding: gzip\r\n")
  expect run(generous, 1, [each(broken + hang_up(), mislabelled)]).later_seconds() == [45]
}

// Each is the end of an answer's headers, and what follows them.
table Body   | rest: Str {
  cut_short  | "content-length: 99\r\n\r\n7"
  unfinished | "transfer-encoding: chunked\r\n\r\n1\r\n7\r\n"
  bad_chunk  | "transfer-encoding: chunked\r\n\r\nzz\r\n"
  not_gzip   | "content-encoding: gzip\r\ncontent-length: 1\r\n\r\n7"
  not_json   | "content-length: 1\r\n\r\n<"
  too_large  | "content-length: 9999999999\r\n\r\n7"
  no_length  | "\r\n7"
}

// The client gives no headers for a redirect whose body breaks off, so those have the next test.
test "a wait is kept, whatever becomes of the body after it" {
  status = each(200, 202, 401, 404, 408, 429, 500, 503)
  start = "HTTP/1.1 {status} X\r\nretry-after: 100\r\n{each(Body.all).rest}"
  ending = each(hang_up(), [Step { after_ms: 10, action: :reset }], List<Step>())
  expect run(generous, 2, [[test_peers.send(0, start)] + ending]).later_seconds()[0] >= 100
}

// The last case is sound, but can be cut short like the others.
table Framing   | headers: Str {
  two_lengths   | "content-length: 1\r\ncontent-length: 2\r\n"
  chunked_twice | "transfer-encoding: chunked\r\ntransfer-encoding: chunked\r\n"
  bad_length    | "content-length: x\r\n"
  other_coding  | "transfer-encoding: gzip\r\n"
  one_length    | "content-length: 1\r\n"
}

test "however an answer is damaged or cut short, no request comes during its wait" (
  framing: Framing,
  has_too_many_headers: Bool,
  bytes_lost: u8,
  is_reset: Bool,
) {
  (status, window) = (each(200, 302, 303, 404, 409, 429, 503), each(20, 90))
  padding = if has_too_many_headers { "a: b\r\n".repeat(2000) } else { "" }
  head = "HTTP/1.1 {status} X\r\nretry-after: 30\r\n{padding}{framing.headers}\r\n"
  sent = "{head}7".first_bytes(head.size + 1 - bytes_lost % (head.size + 1))
  ending = if is_reset { [Step { after_ms: 10, action: :reset }] } else { hang_up() }
  calls = run(WindowLimit { n: 100, per: 1s * window }, 2, [[test_peers.send(0, sent)] + ending])

  is_readable = framing is :one_length
    and not has_too_many_headers
    and sent.size >= head.size + if status is 302 | 303 { 1 } else { 0 }
  expect calls.later_seconds()[0] == if is_readable { 30 } else { max(60, window) }
}

test "wherever an answer's headers break off, it gets a wait unless none of it came" {
  head = "HTTP/1.1 {each(200, 429)} X\r\nretry-after: 30\r\ncontent-length: 1\r\n\r\n"
  sent = head.first_bytes(each(0..head.size))
  ending = each(hang_up(), [Step { after_ms: 10, action: :reset }])
  calls = run(generous, 1, [[test_peers.send(0, sent)] + ending])
  expect calls.results == ["7"] and calls.later_seconds() == [if sent == "" { 1 } else { 60 }]
}

test "a 429 whose headers break off gets a minute's wait, and uses up a try" {
  broken = [test_peers.send(0, "HTTP/1.1 429 X\r\nretry-after: 30\r\n")] + hang_up()
  calls = run(generous, 2, List.filled(5, broken))
  expect calls.later_seconds() == [60, 120, 180, 240, 300]
  expect calls.results[0].contains("headers were incomplete") and calls.results[1] == "7"
}

test "gzip is asked for" {
  with Http = web.FakeHttp { replies: [web.reply(200, "7")] } {
    expect get_many(generous, 1) == ["7"] and Http.sent[0].header("accept-encoding") == "gzip"
  }
}

test "gzip is undone, and an answer that's damaged is asked for again" {
  var zipped = gzip.compress("42".bytes)
  is_damaged = each(false, true)
  if is_damaged { zipped.truncate(zipped.size - 1) }
  head = "HTTP/1.1 200 X\r\ncontent-encoding: {each("gzip", "GZip", "x-gzip")}\r\ncontent-length: {zipped.size}\r\n\r\n"
  calls = run(generous, 1, [[Step { action: :send(concat([head, zipped])) }]])
  expect calls.results == [if is_damaged { "7" } else { "42" }]
}

test "an empty answer isn't taken for damaged gzip" {
  empty = test_peers.send(0, "HTTP/1.1 204 X\r\ncontent-encoding: gzip\r\n\r\n")
  expect run(generous, 1, [[empty]]).results == ["answered 204"]
}

test "an answer that breaks off is asked for again" {
  head = "HTTP/1.1 200 X\r\ncontent-length: 2\r\n\r\n1"
  expect run(generous, 1, [[test_peers.send(0, head)] + hang_up()]).results == ["7"]
}

test "an answer with no length that breaks off is asked for again" {
  start = "HTTP/1.0 200 X\r\n\r\n" + `{"items":[{"at":"2026-`
  expect run(generous, 1, [[test_peers.send(0, start)] + hang_up()]).results == ["7"]
}

const document = `{"items":[{"id":"Münster","dbm":-4.05e1,"up":true}],"next":null}`

// Each is the end of the headers of an answer that has `document` as its body.
const framings: List<Text> = [
  "content-length: {document.size}\r\n\r\n",
  "transfer-encoding: chunked\r\n\r\n{document.size.to_radix(16, 1)}\r\n",
  "\r\n",
]

test "an answer is asked for again wherever it breaks off, however its end is marked" {
  whole = concat(["HTTP/1.1 200 X\r\n{each(framings)}", document])
  start = Step { action: :send(whole[..each(0..whole.size)]) }
  expect run(generous, 1, [[start] + hang_up()]).results == ["7"]
}

test "a whole answer with no length isn't asked for again, even if it can't be used" {
  (body, expected) = each(("42", "42"), (document, "can't be read"), ("<html>", "can't be read"))
  calls = run(generous, 1, [[test_peers.send(0, "HTTP/1.0 200 X\r\n\r\n{body}")] + hang_up()])
  expect calls.arrivals.size == 1 and calls.results[0].contains(expected)
}

test "a failing request is tried five times, and a refused one once" {
  failing = run(generous, 1, List.filled(9, reply(500)))
  expect failing.later_seconds() == [1, 3, 7, 15] and failing.results[0].contains("500")
  expect run(generous, 1, [reply(each(301, 401, 404))]).arrivals.size == 1
}

test "a request that times out or can't connect is tried again" {
  // The minute's timeout and the second's pause count from the start, and not from the arrival.
  expect run(generous, 1, [List<Step>()]).arrivals.map(at => at / 1000) == [0, 61]
  expect run(generous, 1, [reply(408)]).later_seconds() == [1]
  expect run(generous, 1, [], dials: [:silent, :delay(0)]).results == ["7"]
}

// Makes one call, which has to fail after a single request.
fn failure_after(answer: web.SendResult) -> Failure {
  var connection = Connection.new(web.site("https://nms.example"), none)
  var http = web.FakeHttp { replies: [answer] }
  with Http = edit http {
    _ = connection.get<Int>("/n") catch failure {
      expect Http.sent.size == 1
      return failure
    }
  }

  panic("the call was meant to fail")
}

test "a lasting fault isn't retried, and an answer that's too large isn't used" {
  expect failure_after(:not_sent(:tls_mismatch)) is :unavailable(_)
  expect failure_after(:too_large(200, each(:headers, :body))) is :unusable(_)

  huge = run(generous, 1, [[test_peers.send(0, "HTTP/1.1 200 X\r\n{Body.too_large.rest}")]])
  expect huge.arrivals.size == 1
  expect huge.results == ["responded with 200, but its body is over the call's max_body"]
}

test "waits don't use up the retries, but they don't go on for ever" {
  throttle = reply(each(429, 503), "retry-after: 1\r\n")
  expect run(generous, 1, List.filled(50, throttle)).results == ["7"]
  expect run(generous, 1, List.filled(51, throttle)).results == ["the API kept asking for waits"]
}

type Behaviour = answers(after_ms: u16) | throttles(seconds: u8) | errs | hangs_up | stays_silent
type SmallLimit = Int where 1 <= it <= 4

test "whatever the API does, it sees no request over its limit or during a wait" (
  n: SmallLimit,
  behaviours: List<Behaviour>,
  connect_ms: List<u16>,
) {
  script = behaviours.map(behaviour => match behaviour {
    :answers(after_ms) => reply(200, after_ms: after_ms)
    :throttles(seconds) => reply(429, "retry-after: {seconds}\r\n")
    :errs => reply(500)
    :hangs_up => hang_up()
    :stays_silent => List<Step>()
  })

  dials = connect_ms.map(ms => fake_net.ConnectOutcome.delay(ms)) + [:delay(0)]
  arrivals = run(WindowLimit { n, per: 30s }, 8, script, dials).arrivals

  for i, at in arrivals {
    expect arrivals.count(other => at <= other < at + 30_000) <= n
    if behaviours.get(i) is some(:throttles(seconds)) {
      expect arrivals[i + 1..].all(later => later >= at + Int(seconds) * 1000)
    }
  }
}
