const log = `
  {"at":"2027-03-01T09:00:00Z","language":"python"}
  {"at":"2027-03-01T09:01:00Z","language":"java","wait":{"ms":500,"reason":"burst"}}
  {"at":"2027-03-01T10:00:00Z","language":"java","contest":"final"}
  {"at":"2027-03-01T10:01:00Z","language":"java","wait":{"ms":9000,"reason":"memory"},"was_served":false}
  {"at":"2027-03-01T10:02:00Z","language":"java","contest":"final","wait":{"ms":2000,"reason":"memory"}}
  `

fn report_of(lines: Str, filter: Filter = Filter {}) -> Text {
  var report = Report { filter }
  for line in lines.lines() { report.add_line(line) }
  report.text()
}

test "the report says how often students waited, and why" {
  expect report_of(log) == """
    3 of 5 requests had to wait (60.0%), and 1 never got a runner.

    language  requests  waited  share  median  longest
    java             4       3  75.0%   2.00s    9.00s
    python           1       0   0.0%       -        -

    why                           waited  median  longest
    no room in the memory budget       2   5.50s    9.00s
    more requests than forecast        1   0.50s    0.50s

    """
}

const ten = Moment.from_seconds(1_803_895_200)

test "the report can be limited to a time or a contest" {
  expect report_of(log, Filter { since: ten }).starts_with("2 of 3 requests")
  expect report_of(log, Filter { contest: "final" }).starts_with("1 of 2 requests")
  expect report_of(log, Filter { contest: "other" }) == "There were no requests.\n"
}

const rejudges = `
  {"at":"2027-03-01T09:00:00Z","language":"java","contest":"final","background":true}
  {"at":"2027-03-01T10:03:00Z","language":"java","contest":"final","background":true}
  {"at":"2027-03-01T10:04:00Z","language":"c","background":true,"wait":{"ms":1,"reason":"background"}}
  `

test "background work has a report of its own, which takes the same options" {
  both = "{log}\n{rejudges}"
  expect report_of(both) == report_of(log)
  var filter = Filter { background: true }
  expect report_of(log, filter) == "There were no requests.\n"
  expect report_of(both, filter).starts_with("1 of 3 requests")
  filter.contest = "final"
  expect report_of(both, filter).starts_with("0 of 2 requests")
  filter.since = ten
  expect report_of(both, filter).starts_with("0 of 1 request ")
}

test "a torn line is left out, and the report says so" {
  text = report_of(log[..60])
  expect text.starts_with("0 of 1 request had to wait (0.0%).")
  expect text.ends_with("Left out: 1 line that couldn't be read.\n")
}
