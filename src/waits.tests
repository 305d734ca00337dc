import system { FakeDisk }
import ./bench { at }
import ./pool { Need }
import ./report

with Fs, Disk, FileInfo, FileControl = FakeDisk.new(), Waits = WaitLog.new()

const path: Path = "waits.jsonl"
const earlier = `{"at":"2027-03-01T09:00:00Z","language":"c"}`

const request = Request {
  id: 1,
  need: Need { language: "java", contest: "final" },
  class: :contest,
  arrived: 1s,
  reason: :burst,
  contest_setup: none,
}

fn log_of_one(waited: Duration = 0s, was_served: Bool = true) -> LogFile {
  Waits.add(request, was_served, Now { date: at(1h), uptime: request.arrived + waited })
  LogFile.new(path)
}

fn report_text() -> Text { report.read(path, report.Filter {}).text() }

test "an entry reads back as it was, and a request that's refused at once has none" {
  log_of_one(0s, was_served: false).catch_up()
  log_of_one(1500ms, was_served: false).catch_up()
  expect json.decode<Entry>(io.read(path)) == Entry {
    at: at(1h),
    language: "java",
    contest: "final",
    wait: Wait { ms: 1500ms, reason: :burst },
    was_served: false,
  }
}

test "a torn line doesn't take the next one with it" {
  io.save(path, earlier[..20])
  log_of_one().catch_up()
  expect report_text().starts_with("0 of 1 request ") and report_text().contains("Left out: 1 line")
}

// The sync fails, and so does cutting the line off again.
fn after_failed_write() -> LogFile {
  var log = log_of_one()
  io.save(path, "")
  Disk.sync_yielding.answer_next(:failed(:other))
  Disk.truncate_and_reopen.answer_next(:failed(:other))
  expect log.catch_up() fails _
  expect io.read_text(path) == log.unwritten
  log
}

test "a retry doesn't repeat a line that a failed write left behind" {
  after_failed_write().catch_up()
  expect report_text().starts_with("0 of 1 request ")
}

test "a retry cuts nothing from a file that was put there meanwhile" {
  var log = after_failed_write()
  io.save(path, earlier + "\n")
  log.catch_up()
  expect report_text().starts_with("0 of 2 requests")
}
