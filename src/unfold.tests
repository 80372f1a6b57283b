import ./places { Route }

const route = Route { first: :wood, second: :river, homeward: :moor }

test "the crown is taken in the middle of the middle act" {
  start = World.beginning(:giant)
  (seek, win, _) = unfold(:get_crown(route), start, Dice.new(0))
  at_the_door = seek.after(start)
  expect at_the_door.place == :giants_door

  (enter, steal, _) = unfold(win, at_the_door, Dice.new(0))
  expect not steal.can_happen(at_the_door)
  expect steal.after(enter.after(at_the_door)).crown == :carried
}
