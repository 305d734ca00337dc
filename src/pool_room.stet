// The room that each may count on, in the order that they get it. None of it is the contests'. They
// differ in who else they leave room for:
//
//                         Runners in use       Waiting students
//   The overdue trial     all                  those who already have a spare runner
//   Other trials          the students'        those who can get a runner for now
//   Background work       all                  those who can get a runner for now
//   Practice's targets    background work's    none
//
// Trials only have to keep to theirs while a contest has a target.
part of pool

// It goes before all warming up, and holds that up while it waits. So it can't wait for a
// submission to end, and has no room at all while a contestant or a contest's target lacks a
// runner.
fn Pool.room_for_overdue_trial(self, for_contests: Counts) -> Room {
  var left = @room_beside(for_contests).minus(@fleet.room_in_use())
  var spare = Map.of(for_contests.keys(), setup => (setup, @fleet.spare_count(setup)))
  for request in @queue[..@place_for(:practice)] {
    setup = request.due(@config) else continue
    edit count = spare.get_or_insert_by(setup, () => @fleet.spare_count(setup))
    if count > 0 {
      count -= 1
      left = left.minus(Room.of(setup))
    } else if request.class is :contest {
      return Room {}
    }
  }

  if for_contests.any((setup, target) => spare[setup] < target) { Room {} } else { left }
}

// These can wait for background work to give its room up. They can also use what the students
// leave, if it's too little for the contests' next runner.
fn Pool.room_for_other_trials(self, for_contests: Counts, now: Now) -> Room {
  var left = @fleet.total_room().minus(@fleet.room_in_use()).minus(@room_of_waiting_students(now))
  left = left.plus(@fleet.background)
  _ = left.grant(for_contests)
  left.capped_at(@room_beside(for_contests))
}

fn Pool.room_for_background(self, for_contests: Counts, trials: TrialTurns, now: Now) -> Room {
  @room_beside(for_contests)
    .minus(@fleet.room_in_use())
    .minus(@room_of_waiting_students(now))
    .minus(trials.room_of_overdue())
    .minus(Room.of_all(trials.new))
}

// This is for when no background request has its turn. Students and trials don't lower the targets
// then, since the plan gives them their room first anyway.
fn Pool.room_for_practice(self, for_contests: Counts) -> Room {
  @room_beside(for_contests).minus(@fleet.background)
}

fn Pool.room_beside(self, for_contests: Counts) -> Room {
  @fleet.total_room().minus(Room.of_all(for_contests))
}

fn Pool.room_of_waiting_students(self, now: Now) -> Room {
  var room = Room {}, stock = Map<Setup, Int>()
  for request in @queue[..@place_for(:practice)] {
    if @find_supply(request, edit stock, now) is some(setup) { room = room.plus(Room.of(setup)) }
  }

  room
}

// Returns the request's setup, unless it can't get a runner for now. It then takes no room from the
// others. `stock` has what the requests ahead have left of the runners that are spare or may start.
fn Pool.find_supply(self, request: Request, edit stock: Map<Setup, Int>, now: Now) -> Setup? {
  setup = try request.due(@config)
  if @reason_to_give_up(request, setup, now) is not none { return none }
  edit left = stock.get_or_insert_by(setup, () => {
    @fleet.spare_count(setup) + if @is_paused(setup, now) { 0 } else { @fleet.starts_left(setup) }
  })

  if left == 0 { return none }
  left -= 1
  setup
}
