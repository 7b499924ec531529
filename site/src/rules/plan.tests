import ./first_village { first_puzzle }

test "a row can't be too long, repeat a card, or use one that isn't in the hand" {
  var plan = Plan(first_puzzle)
  expect plan.arrange([2]) and not plan.is_full()
  expect plan.arrange([2, 0]) and plan.is_full()
  expect not plan.arrange([0, 1, 2])
  expect not plan.arrange([0, 0])
  expect not plan.arrange([4])
  expect not plan.arrange([-1])
  expect plan.gestures() == [:ripple, :arch]
}

test "only the two arches cross the first village" {
  (first, second) = (each(0..4), each(0..4))
  var plan = Plan(first_puzzle)
  expect plan.arrange([first, second]) == (first != second)
  expect plan.arrives() == (first + second == 1)
}

test "there's no puzzle without a solution that works" {
  (village, goal, hand) = (first_puzzle.village, first_puzzle.goal, first_puzzle.hand)
  expect Puzzle.checked(village, goal, hand, [1, 0]) is not none
  expect Puzzle.checked(village, goal, hand, [0]) is none
  expect Puzzle.checked(village, goal, hand, [0, 0]) is none
}
