// What runners take up: their memory, and a slot each in the limit on open files.
import ./config { Percent, Setup }
import ./counts { Counts }

// These are negative if more has been taken away than there was.
pub data Room { mb: Int = 0, slots: Int = 0 }

// What a start has no room in.
pub type Shortage = memory | open_files

pub fn Room.of(setup: Setup, runners: Size = 1) -> Room {
  Room { mb: runners * setup.memory_mb, slots: runners }
}

pub fn Room.of_all(runners: Counts) -> Room {
  var room = Room {}
  for setup, count in runners { room = room.plus(Room.of(setup, count)) }
  room
}

pub fn Room.plus(self, other: Room) -> Room {
  Room { mb: @mb + other.mb, slots: @slots + other.slots }
}

pub fn Room.minus(self, other: Room) -> Room {
  Room { mb: @mb - other.mb, slots: @slots - other.slots }
}

pub fn Room.holds(self, other: Room) -> Bool { other.mb <= @mb and other.slots <= @slots }

pub fn Room.capped_at(self, most: Room) -> Room {
  Room { mb: min(@mb, most.mb), slots: min(@slots, most.slots) }
}

pub fn Room.part(self, percent: Percent) -> Room {
  Room { mb: @mb * percent / 100, slots: @slots * percent / 100 }
}

expect Room { mb: 999, slots: 79 }.part(50) == Room { mb: 499, slots: 39 }

// Says why a start is held back, given the room that it would leave. If both are short, it's
// memory.
pub fn Room.shortage(self) -> Shortage {
  if @mb < 0 { :memory } else { :open_files }
}

// Divides this room among setups that may want more than it holds. They take one runner each in
// turn.
pub fn Room.divide(self, wanted: Counts) -> Counts {
  var given = Map<Setup, Size>(), left = self, short = wanted.keys()
  while not short.is_empty() {
    for setup in replace(edit short, []) {
      edit count = given.get_or_insert(setup, 0)
      if count < wanted[setup] and left.holds(Room.of(setup)) {
        count += 1
        left = left.minus(Room.of(setup))
        short.push(setup)
      }
    }
  }

  given
}

// Divides this room, and keeps what's left of it.
pub fn Room.grant(edit self, wanted: Counts) -> Counts {
  given = @divide(wanted)
  self = @minus(Room.of_all(given))
  given
}
