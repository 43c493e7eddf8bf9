// connection.tests has the waits that need a whole exchange.

test "a single wait is read as std/web reads it, and is a minute if that can't" {
  endless = "9".repeat(400)
  value = each(
    "0",
    "007",
    "5.0",
    "5.001",
    "-1",
    "+5",
    "1e3",
    "inf",
    "5s",
    "1.2.3",
    ".",
    "",
    ".5",
    "5.",
    "99999999999999999999999",
    endless,
    "Wed, 31 Dec 1969 23:59:00 GMT",
    "Thursday, 01-Jan-70 00:01:30 GMT",
    "Thu Jan  1 00:01:30 1970",
  )
  response = web.Response { status: 503, headers: web.Headers.of([("retry-after", value)]) }
  expect asked_wait(
    Reply { answer: :response(response), head: :readable(response.headers) },
    20s,
    Moment.epoch(),
  )?.length == (response.retry_after(Moment.epoch(), limit: forever) else 60s)
}
