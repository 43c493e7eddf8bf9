// Makes one request for a JSON document. It keeps the answer's headers even if the body can't be
// read, since they may ask for a wait.
import gzip
import json
import web

const time_limit = 1m
const max_body = 1 << 30

// The client mustn't repeat a request by itself, as the pacer wouldn't count that. Without `:once`
// it would, when a pooled connection has closed. `truncate_body` keeps the headers of a refusal
// whose body breaks off. `decompress` would lose them if its gzip was bad, so that's undone here.
const request = web.Request {
  headers: [("accept-encoding", "gzip")],
  effect: :once,
  timeout: time_limit,
  max_body,
  truncate_body: true,
}

// An answer's headers are unreadable if it began, but the client gave none.
pub type Head = no_answer | unreadable | readable(web.Headers)

pub data Reply { answer: web.SendResult, head: Head }

// Headers that stall can't be told from no answer, as the client only says that it timed out.
fn head_of(refusal: web.SendResult) -> Head {
  match refusal {
    :response(response) => :readable(response.headers)
    :not_sent(_) | :invalid(_) | :lost(:no_response) | :timed_out | :canceled(none) => :no_answer
    :too_large(_, _) | :truncated(_, _) | :lost(_) | :canceled(some(_)) => :unreadable
  }
}

fn is_gzipped(response: web.Response) -> Bool {
  coding = response.header("content-encoding") else return false
  coding.equals_no_case_ascii("gzip") or coding.equals_no_case_ascii("x-gzip")
}

// Whether the body may be just the start of a JSON object, which each of the API's answers is.
fn may_be_cut_short(body: [u8]) -> Bool {
  start = body.trim_start().first() else return true
  start == '{' and json.find_error(body, from_request: false)?.cause is some(:not_json)
}

fn read_to_end(edit call: web.Call) -> web.Response fails web.SendResult {
  claim if succeeds { last web.Call.next returned false }

  var body = List<u8>(), piece = List<u8>()
  while call.next(edit piece) { body.extend(piece) }
  if is_gzipped(call.response) and not body.is_empty() {
    body = gzip.decompress(body, max_output: max_body) catch _ {
      fail web.SendResult.truncated(call.response.status, :bad_gzip)
    }
  }

  // If only the connection's closing marked its end, a body that broke off looks whole.
  if call.response.maybe_truncated and may_be_cut_short(body) {
    fail web.SendResult.truncated(call.response.status, :ended_early)
  }

  web.Response { ..call.response, body }
}

pub fn get(client: web.Client, path: Url) -> Reply {
  // **The client makes just this request,** with no repeat and no redirect.
  claim web.Client.open.calls.size == 1
  claim if client.retry is none { web.Http.send.calls.size <= 1 }
  claim before web.Client.open(_, asked, call, _) {
    identical(asked, path) and call.effect is :once and call.max_redirects == 0
  }

  // **No headers that the client gave are lost.**
  claim every web.Client.open failed refusal {
    if refusal is :response(response) {
      result.head is :readable(headers) and identical(headers, response.headers)
    }
  }

  claim every web.Client.open returned call {
    result.head is :readable(headers) and identical(headers, call.response.headers)
  }

  // **If an answer began and the client gave no headers, they're known to be unreadable.**
  claim every web.Client.open failed refusal {
    if refusal is not :response(_)
        and (refusal.status() is not none or refusal is :lost(:bad_headers)) {
      result.head is :unreadable
    }
  }

  var call = client.open(path, request, time_limit) catch refusal {
    return Reply { answer: refusal, head: head_of(refusal) }
  }

  head = Head.readable(call.response.headers)
  response = read_to_end(edit call) catch fault { return Reply { answer: fault, head } }
  Reply { answer: :response(response), head }
}
