// Divides the limit on open files between the worker itself, its callers and its runners.
import unix { Process }

// The worker always holds about ten: its standard streams, lock and socket, and the runtime's. It
// needs up to three more for each of a start, pool.json, the contests and the log.
const kept_for_worker = 32

// A runner has three pipes, and three files for watching its processes.
const per_runner = 6

const most_callers = 10_000
const lowest_limit = kept_for_worker + per_runner + 1

// How many of each there may be at once.
pub data Capacity { callers: Size, runners: Size }

pub data TooFew { limit: Int }

pub TooFew is Shown {
  fn text(self) -> Text {
    "the limit on open files is {@limit}, and one runner and one caller need {lowest_limit}"
  }
}

pub fn capacity() -> Capacity {
  claim if succeeds {
    last Process.resource_limit(:files) returned :ok(limit, _) and result == divide(limit)
  }

  match Process.resource_limit(:files) {
    :ok(limit, _) => divide(limit)
    :failed(cause) => fail cause
  }
}

fn divide(limit: Int) -> Capacity {
  claim succeeds == (limit >= lowest_limit)
  claim if succeeds {
    result.callers >= 1
      and result.runners >= 1
      and kept_for_worker + result.callers + result.runners * per_runner <= limit
  }

  if limit < lowest_limit { fail TooFew { limit } }
  shared = limit - kept_for_worker
  callers = min(min(limit / 2, most_callers), shared - per_runner)
  Capacity { callers, runners: (shared - callers) / per_runner }
}

expect divide(38) fails TooFew { limit: 38 }
expect divide(39) == Capacity { callers: 1, runners: 1 }
expect divide(1024) == Capacity { callers: 512, runners: 80 }
expect divide(65_536) == Capacity { callers: 10_000, runners: 9250 }
