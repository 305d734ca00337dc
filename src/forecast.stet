// Works out how many spare runners each setup should have. A runner that's taken is replaced one
// startup time later, so the spares have to cover the requests that arrive in that time.

// How long a burst of requests is remembered.
const memory = 5m

data Burst { at: Duration, size: Size }

// Times are the worker's uptime.
pub type Demand {
  arrivals: Deque<Duration> = Deque(),  // those within one startup time of the latest
  bursts: Deque<Burst> = Deque(),       // each is later and smaller than the one before
}

pub fn Demand.new() -> Demand { Demand {} }

pub fn Demand.note_arrival(edit self, now: Duration, startup: Duration) {
  @arrivals.push_back(now)
  while now - @arrivals[0] > startup { _ = @arrivals.pop_front() }
  while @bursts.last() is some(last) and last.size <= @arrivals.size { _ = @bursts.pop_back() }
  @bursts.push_back(Burst { at: now, size: @arrivals.size })
}

// Returns the most requests that have lately arrived within one startup time.
pub fn Demand.peak(self, now: Duration) -> Size {
  for burst in @bursts {
    if now - burst.at < memory { return burst.size }
  }

  0
}

// Returns how many requests have arrived within the last startup time.
pub fn Demand.latest(self, now: Duration, startup: Duration) -> Size {
  @arrivals.count(at => now - at < startup)
}

// Returns how many spare runners cover random arrivals at this rate, about 98 times in 100. That's
// the average number within one startup time, and two standard deviations more.
pub fn for_rate(per_minute: u32, startup: Duration) -> Size {
  average = F64(per_minute) * startup.float_seconds() / 60.0
  (average + 2.0 * average.sqrt()).ceil().to_int() else panic("a startup time is finite")
}
