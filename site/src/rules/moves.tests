import ./helpers { spot }

test "a flip reverses only the directions that cross its hinge" {
  sideways = Move.flip(:whole, :left_right)
  expect sideways.carry(spot("A2", :right), 4) == spot("D2", :left)
  expect sideways.carry(spot("B1", :up), 4) == spot("C1", :up)

  head_over_heels = Move.flip(:whole, :top_bottom)
  expect head_over_heels.carry(spot("A2", :right), 4) == spot("A3", :right)
  expect head_over_heels.carry(spot("B1", :up), 6) == spot("B6", :down)
}

test "a clockwise turn takes the top edge to the right edge" {
  expect Move.turn(:whole, :clockwise).carry(spot("B1", :up), 4) == spot("D2", :right)
  expect Move.turn(:whole, :counterclockwise).carry(spot("B1", :up), 4) == spot("A3", :left)
}

test "a panel moves within its own hole, and the rest of the sheet stays put" {
  expect Move.flip(:right, :left_right).carry(spot("D2", :left), 6) == spot("F2", :right)
  expect Move.flip(:right, :left_right).carry(spot("C2", :left), 6) == spot("C2", :left)
  expect Move.flip(:bottom, :top_bottom).carry(spot("A3", :down), 4) == spot("A4", :up)
  expect Move.turn(:bottom_left, :clockwise).carry(spot("A3", :left), 4) == spot("B3", :up)
  expect Move.turn(:top_right, :clockwise).carry(spot("E2", :down), 6) == spot("E2", :left)
  expect Move.turn(:middle, :counterclockwise).carry(spot("C2", :up), 6) == spot("B4", :left)
  expect Move.turn(:middle, :counterclockwise).carry(spot("C1", :up), 6) == spot("C1", :up)
}

test "a swap slides the halves past each other without reversing them" {
  expect Move.swap(:left_right).carry(spot("A2", :right), 4) == spot("C2", :right)
  expect Move.swap(:top_bottom).carry(spot("B6", :up), 6) == spot("B3", :up)
}

test "the other way of a move is another move of the same panel" (move: Move) {
  expect move.other_way() != move and move.other_way().other_way() == move
  expect move.other_way().panel() == move.panel()
}
