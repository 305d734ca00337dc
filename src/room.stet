// What runners take up: their memory, and a slot each in the limit on open files.
import ./config { Percent, Setup }

// These are negative if more has been taken away than there was.
pub data Room { mb: Int = 0, slots: Int = 0 }

pub fn Room.of(setup: Setup, runners: Size = 1) -> Room {
  Room { mb: runners * setup.memory_mb, slots: runners }
}

pub fn Room.plus(self, other: Room) -> Room {
  Room { mb: @mb + other.mb, slots: @slots + other.slots }
}

pub fn Room.minus(self, other: Room) -> Room {
  Room { mb: @mb - other.mb, slots: @slots - other.slots }
}

pub fn Room.holds(self, other: Room) -> Bool { other.mb <= @mb and other.slots <= @slots }

pub fn Room.capped_at(self, most: Room) -> Room {
  Room { mb: min(@mb, most.mb), slots: min(@slots, most.slots) }
}

pub fn Room.part(self, percent: Percent) -> Room {
  Room { mb: @mb * percent / 100, slots: @slots * percent / 100 }
}

expect Room { mb: 999, slots: 79 }.part(50) == Room { mb: 499, slots: 39 }
