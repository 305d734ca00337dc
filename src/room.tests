import ./counts { combine }

const small = Setup { language: "python", version: "3", command: ["py"], memory_mb: 100 }
const large = Setup { language: "java", version: "21", command: ["java"], memory_mb: 300 }

fn both(of_small: Size, of_large: Size) -> Counts {
  Map.of_pairs([(small, of_small), (large, of_large)])
}

const many_slots = Room { mb: 1000, slots: 99 }
const three_slots = Room { mb: 1000, slots: 3 }

fn divide_both(room: Room, first: Counts, second: Counts) -> Counts {
  var left = room
  for_first = left.grant(first)
  combine(for_first, left.grant(second))
}

test "setups get what they want if it fits, and otherwise take turns" {
  expect many_slots.divide(both(4, 2)) == both(4, 2)
  expect many_slots.divide(both(0, 0)) == both(0, 0)
  expect many_slots.divide(both(50, 50)) == both(4, 2)
  expect many_slots.divide(both(50, 1)) == both(7, 1)
}

test "an earlier tier is served first" {
  expect divide_both(many_slots, both(0, 3), both(5, 1)) == both(1, 3)
  expect divide_both(many_slots, both(2, 1), both(1, 1)) == both(3, 2)
}

test "the room for runners is divided as the budget is" {
  expect three_slots.divide(both(50, 50)) == both(2, 1)
  expect divide_both(three_slots, both(0, 2), both(50, 0)) == both(1, 2)
}
