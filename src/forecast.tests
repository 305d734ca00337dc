const small = Setup { language: "python", version: "3", command: ["py"], memory_mb: 100 }
const large = Setup { language: "java", version: "21", command: ["java"], memory_mb: 300 }

fn both(of_small: Size, of_large: Size) -> Counts {
  Map.of_pairs([(small, of_small), (large, of_large)])
}

test "the peak agrees with counting every window" (gaps: List<u8>, startup_seconds: u8, idle: u8) {
  startup = Int(startup_seconds) * 1s
  var demand = Demand.new(), times = List<Duration>(), now = 0s
  for gap in gaps {
    now += Int(gap) * 1s
    times.push(now)
    demand.note_arrival(now, startup)
  }

  now += Int(idle) * 2s
  recent = times.filter(end => now - end < 5m)
  expect demand.peak(now)
    == (recent.map(end => times.count(at => end - startup <= at <= end)).max() else 0)
}

test for_rate {
  0, 10s   => 0
  1, 50ms  => 1
  60, 1s   => 3
  60, 4s   => 8
  6000, 1s => 120
}

const many_slots = Room { mb: 1000, slots: 99 }
const three_slots = Room { mb: 1000, slots: 3 }

fn divide_both(room: Room, first: Counts, second: Counts) -> Counts {
  divide_rest(room, divide(room, first), second)
}

test "setups get what they want if it fits, and otherwise take turns" {
  expect divide(many_slots, both(4, 2)) == both(4, 2)
  expect divide(many_slots, both(0, 0)) == both(0, 0)
  expect divide(many_slots, both(50, 50)) == both(4, 2)
  expect divide(many_slots, both(50, 1)) == both(7, 1)
}

test "an earlier tier is served first" {
  expect divide_both(many_slots, both(0, 3), both(5, 1)) == both(1, 3)
  expect divide_both(many_slots, both(2, 1), both(1, 1)) == both(3, 2)
}

test "the room for runners is divided as the budget is" {
  expect divide(three_slots, both(50, 50)) == both(2, 1)
  expect divide_both(three_slots, both(0, 2), both(50, 0)) == both(1, 2)
}
