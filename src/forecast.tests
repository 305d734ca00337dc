test "the peak agrees with counting every window" (gaps: List<u8>, startup_seconds: u8, idle: u8) {
  startup = Int(startup_seconds) * 1s
  var demand = Demand.new(), times = List<Duration>(), now = 0s
  for gap in gaps {
    now += Int(gap) * 1s
    times.push(now)
    demand.note_arrival(now, startup)
  }

  now += Int(idle) * 2s
  recent = times.filter(end => now - end < 5m)
  expect demand.peak(now)
    == (recent.map(end => times.count(at => end - startup <= at <= end)).max() else 0)
}

test for_rate {
  0, 10s   => 0
  1, 50ms  => 1
  60, 1s   => 3
  60, 4s   => 8
  6000, 1s => 120
}
