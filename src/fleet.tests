const python = Setup { language: "python", version: "3.12", command: ["py"], memory_mb: 100 }

test "a runner is handed out once, and only when it's ready" {
  var fleet = Fleet.new(100, max_runners: 9)
  expect fleet.start(python, 0s)?.id == 1
  expect fleet.hand_out(1, python) is none
  expect fleet.mark_ready(1)
  expect fleet.hand_out(1, Setup { ..python, version: "3.13" }) is none
  expect fleet.hand_out(1, python)?.id == 1
  expect not fleet.mark_ready(1) and fleet.hand_out(1, python) is none and fleet.evict(1) is none
}

test "a runner's memory is taken from its start until its process ends" {
  var fleet = Fleet.new(199, max_runners: 9)
  expect fleet.start(python, 0s)?.id == 1
  expect fleet.start(python, 0s) is none
  expect fleet.evict(1)?.id == 1 and not fleet.mark_ready(1)
  expect fleet.start(python, 0s) is none
  expect fleet.remove(1)?.phase == :stopping
  expect fleet.start(python, 0s)?.id == 2
}

test "a lower budget stops new runners, and leaves the others" {
  var fleet = Fleet.new(300, max_runners: 9)
  expect fleet.start(python, 0s)?.id == 1 and fleet.start(python, 0s)?.id == 2
  fleet.set_budget(100)
  expect fleet.start(python, 0s) is none and fleet.used_mb == 200
}

test "a runner's open files are taken from its start until its process ends" {
  var fleet = Fleet.new(1000, max_runners: 1)
  expect fleet.start(python, 0s)?.id == 1 and fleet.start(python, 0s) is none
  expect fleet.evict(1)?.id == 1 and fleet.start(python, 0s) is none
  expect fleet.remove(1) is not none and fleet.start(python, 0s)?.id == 2
}

// Offers background work ten ready runners, whose ids count from 1.
fn offer_ten(budget_mb: Megabytes, max_runners: Size, percent: Percent) -> Fleet {
  var fleet = Fleet.new(budget_mb, max_runners, percent)
  for id in 1..=10 {
    expect fleet.start(python, 0s)?.id == id and fleet.mark_ready(id)
    _ = fleet.hand_out(id, python, is_background: true)
  }

  fleet
}

test "background work gets its share of the budget and of the open files, or else one runner" {
  expect offer_ten(1000, 99, 100).background == Room { mb: 1000, slots: 10 }
  expect offer_ten(1000, 99, 50).background.slots == 5
  expect offer_ten(1000, 99, 49).background.slots == 4
  expect offer_ten(9000, 11, 50).background.slots == 5
  expect offer_ten(1000, 10, 1).background.slots == 1
}

test "a background runner counts against the share until its process ends" {
  var fleet = offer_ten(1000, 99, 10)
  expect fleet.abandon(1)?.id == 1 and fleet.hand_out(2, python, is_background: true) is none
  expect fleet.hand_out(3, python)?.id == 3
  expect fleet.remove(1) is not none and fleet.hand_out(2, python, is_background: true)?.id == 2
}

test "a setup starts one runner at a time from a failed start until one is ready" {
  var fleet = Fleet.new(1000, max_runners: 9, max_starting: 3)
  for id in 1..=3 { expect fleet.start(python, 0s)?.id == id }
  expect fleet.start(python, 0s) is none
  if each(true, false) { expect fleet.time_out(1)?.id == 1 } else { _ = fleet.remove(1) }
  expect fleet.evict(2)?.id == 2 and fleet.start(python, 0s) is none
  expect fleet.evict(3)?.id == 3 and not fleet.mark_ready(3) and fleet.starts_left(python) == 1
  expect fleet.starts_left(Setup { ..python, version: "3.13" }) == 3
  expect fleet.start(python, 0s)?.id == 4 and fleet.mark_ready(4)

  // One that's evicted, or dies once it's ready, isn't a failed start.
  for id in 2..=4 { expect fleet.remove(id) is not none }
  expect fleet.starts_left(python) == 3
}
