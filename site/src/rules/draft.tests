import ./helpers { cell, piece }

fn after_taps(names: [Str]) -> Draft {
  var draft = Draft([:fish, :bird], 4)
  for name in names { draft.tap(cell(name)) }
  draft
}

test "taps put the markers down in turn, and turning one doesn't change which is next" {
  expect after_taps(["B2", "B2", "C3"]).pieces()
    == [piece(:fish, "B2", :right), piece(:bird, "C3", :up)]
}

test "once all are down, a tap on an empty cell moves the one that was touched last" {
  expect after_taps(["A1", "B1", "C1"]).pieces()
    == [piece(:fish, "A1", :up), piece(:bird, "C1", :up)]
  expect after_taps(["A1", "B1", "A1", "C1"]).pieces()
    == [piece(:fish, "C1", :right), piece(:bird, "B1", :up)]
}

test "a marker that's put on another changes places with it" {
  var both_down = after_taps(["A1", "B1"])
  both_down.place(0, cell("B1"))
  expect both_down.pieces() == [piece(:fish, "B1", :up), piece(:bird, "A1", :up)]

  var one_down = after_taps(["A1"])
  one_down.place(1, cell("A1"))
  expect one_down.pieces() == [piece(:bird, "A1", :up)] and one_down.held == 0
}

test "a lifted marker keeps its direction, and is the next to go down" {
  var draft = after_taps(["A1", "A1", "B1"])
  draft.lift(0)
  expect draft.waiting() == 0
  draft.tap(cell("D4"))
  expect draft.pieces() == [piece(:fish, "D4", :right), piece(:bird, "B1", :up)]
}

test "a restored draft goes on with the first marker that's still in the tray" {
  var draft =
    Draft.restore(after_taps(["B2", "B2"]).markers, [:fish, :bird], 4) else panic("it was refused")
  draft.tap(cell("C3"))
  expect draft.pieces() == [piece(:fish, "B2", :right), piece(:bird, "C3", :up)]
}

fn can_restore(laid: [(Kind, Str)], side: Side) -> Bool {
  markers = laid.map(((kind, name)) => Marker { kind, cell: cell(name) })
  Draft.restore(markers, [:fish, :bird], side) is not none
}

test can_restore {
  [(:fish, "A1"), (:bird, "D4")], 4 => true
  [(:fish, "A1"), (:bird, "F6")], 6 => true
  [(:fish, "A1"), (:bird, "E4")], 4 => false
  [(:fish, "A1"), (:bird, "A1")], 4 => false
  [(:fish, "A1"), (:fish, "B1")], 4 => false
  [(:fish, "A1"), (:bird, "B1"), (:bird, "C1")], 4 => false
  [], 4                             => false
}
