// How often students had to wait, and why.
import io
import json
import unicode
import ./pool { Reason }
import ./waits { Entry }

pub data Filter { since: Moment? = none, contest: Text? = none, background: Bool = false }

type Tally { requests: Int = 0, unserved: Int = 0, waits: List<Duration> = [] }

pub type Report {
  filter: Filter,
  total: Tally = Tally {},
  by_language: Map<Text, Tally> = Map(),
  by_reason: Map<Reason, Tally> = Map(),
  unreadable_lines: Int = 0,
}
  // Each request is under one language, and each wait is under one reason too.
  claim @total.requests == @by_language.values().sum(tally => tally.requests)
  claim @total.waits.size == @by_language.values().sum(tally => tally.waits.size)
  claim @total.waits.size == @by_reason.values().sum(tally => tally.requests)

pub fn read(path: Path, filter: Filter) -> Report {
  var report = Report { filter }
  reader = io.reader(path) catch io.Error { reason: :missing, .. } { return report }
  reader.each_line(line => report.add_line(line))
  report
}

// A power cut can leave part of a line.
fn Report.add_line(edit self, line: [u8]) {
  entry = json.decode<Entry>(line) catch _ {
    @unreadable_lines += 1
    return
  }

  @add(entry)
}

fn Report.add(edit self, entry: Entry) {
  spec is_wanted = entry.at >= ((old @filter).since else entry.at)
    and ((old @filter).contest is none or entry.contest == (old @filter).contest)
    and entry.background == (old @filter).background
  claim @total.requests == old @total.requests + Int(is_wanted)
  claim @total.waits.size == old @total.waits.size + Int(is_wanted and entry.wait is not none)

  if entry.background != @filter.background { return }
  if @filter.since is some(since) and entry.at < since { return }
  if @filter.contest is not none and entry.contest != @filter.contest { return }
  @total.add(entry)
  @by_language.get_or_insert(entry.language, Tally {}).add(entry)
  if entry.wait is some(wait) { @by_reason.get_or_insert(wait.reason, Tally {}).add(entry) }
}

fn Tally.add(edit self, entry: Entry) {
  @requests += 1
  if not entry.was_served { @unserved += 1 }
  if entry.wait is some(wait) { @waits.push(wait.ms) }
}

pub fn Report.text(self) -> Text {
  var text = if @total.requests == 0 { "There were no requests.\n" } else { @summary() }
  if @unreadable_lines > 0 {
    text.add("\nLeft out: {@unreadable_lines.with_noun("line", "lines")} that couldn't be read.\n")
  }

  text
}

fn Report.summary(self) -> Text {
  requests = @total.requests.with_noun("request", "requests")
  waited = @total.waits.size.with_commas()
  var text = "{waited} of {requests} had to wait ({@total.share_waiting()})"
  if @total.unserved > 0 {
    text.add(", and {@total.unserved.with_commas()} never got a runner")
  }

  text.add(".\n\n{@language_table()}")
  if not @by_reason.is_empty() { text.add("\n{@reason_table()}") }
  text
}

fn Report.language_table(self) -> Text {
  var rows: List<List<Text>> = [["language", "requests", "waited", "share", "median", "longest"]]
  for name in @by_language.keys().sorted() {
    tally = @by_language[name]
    counts: List<Text> = [name, "{tally.requests}", "{tally.waits.size}", tally.share_waiting()]
    rows.push(counts + tally.median_and_longest())
  }

  unicode.format_table(rows, [:left, :right, :right, :right, :right, :right])
}

fn Report.reason_table(self) -> Text {
  var rows: List<List<Text>> = [["why", "waited", "median", "longest"]]
  for reason in @by_reason.keys().sorted_by(reason => -@by_reason[reason].requests) {
    tally = @by_reason[reason]
    counts: List<Text> = [reason.explanation, "{tally.requests}"]
    rows.push(counts + tally.median_and_longest())
  }

  unicode.format_table(rows, [:left, :right, :right, :right])
}

fn Tally.share_waiting(self) -> Text {
  "{(100.0 * F64(@waits.size) / F64(@requests)).to_fixed(1)}%"
}

// These are only of the requests that waited.
fn Tally.median_and_longest(self) -> List<Text> {
  sorted = @waits.sorted()
  longest = sorted.last() else return ["-", "-"]
  [seconds((sorted[(sorted.size - 1) / 2] + sorted[sorted.size / 2]) / 2), seconds(longest)]
}

pub fn seconds(time: Duration) -> Text { "{time.float_seconds().to_fixed(2)}s" }
