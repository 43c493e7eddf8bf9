import web
import ./api { connected }
import ./regions { first_day, link_at }

const one_reading = `{"items":[{"at":"1970-01-01T00:00:00Z","dbm":-40}]}`

// Surveys `count` links, which are named from 0. Returns the survey and how many requests it made.
fn survey_of(count: Int, statuses: [u16]) -> (Survey, Int) {
  links = List.filled_by(count, i => link_at("{i}", 0, 30))
  var connection = some(connected())

  var http = web.FakeHttp { replies: statuses.map(status => web.reply(status, one_reading)) }
  survey = with Http = edit http { run(edit connection, none, Inventory { links }, first_day()) }

  (survey, http.sent.size)
}

test "a link that can't be read doesn't stop the others" {
  (survey, _) = survey_of(4, [200, 404, 500, 500, 500, 500, 500, 200])
  expect survey.observed.map(own => own.link.id) == ["0", "3"]
  expect survey.skipped.map(link => link.id) == ["1", "2"]
}

test "when the API stays unavailable, the survey stops asking and keeps what it has" {
  (survey, requests) = survey_of(30, List.filled(1, u16(200)) + List.filled(29, u16(401)))
  expect requests == 12 and survey.observed.size == 1 and survey.skipped.size == 29
}

test "failures that are scattered, or that are about one link, don't stop it" {
  nine = List.filled(9, u16(401))
  expect survey_of(20, nine + [200] + nine + [200]).0.observed.size == 2
  expect survey_of(20, List.filled(19, u16(404)) + [200]).0.observed.size == 1
}
