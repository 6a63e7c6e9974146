// Dragging a marker onto the board, from the tray or from another cell.
import page
import ./game
import ./markers
import ./rules/grid { Cell }

// Places are in pixels from the window's top left corner.
pub data Drag {
  marker: Size,
  pointer: Int,
  start: (F64, F64),
  at: (F64, F64),
  has_moved: Bool = false,
}

// A press that strays by less than this is still a tap.
const slack = 8.0

pub var drag: Drag? = none
pub live carried = if @drag is some(drag) and drag.has_moved { some(drag.marker) } else { none }

// The browser ends a drag with a click on the button that it began on, which mustn't count.
var ended_in_drop = false

pub fn is_tap(event: PointerEvent) -> Bool {
  is_from_keys = event.click_count == 0
  is_from_keys or not @ended_in_drop
}

// `marker` is none for a press on an empty cell.
pub fn press(marker: Size?, event: PointerEvent) {
  @ended_in_drop = false
  index = marker else return
  if not starts_drag(event) { return }
  at = (event.client_x, event.client_y)
  @drag = Drag { marker: index, pointer: event.id, start: at, at }
}

// A piece fills the square at the start of its button. A finger that's past that means to scroll.
fn starts_drag(event: PointerEvent) -> Bool {
  event.button == 0 and not (event.touch and event.x > event.height)
}

// A test's browser can only drag with the main button.
expect [0, 1, 2].map(button => starts_drag(PointerEvent { button })) == [true, false, false]

pub fn follow(event: PointerEvent) {
  if edit @drag is some(drag) and drag.pointer == event.id {
    drag.at = (event.client_x, event.client_y)
    distance = (drag.at.0 - drag.start.0).hypot(drag.at.1 - drag.start.1)
    drag.has_moved = drag.has_moved or distance > slack
  }
}

// A marker that's let go off the board goes back to the tray.
pub fn release(event: PointerEvent) {
  if @drag?.pointer != event.id { return }
  if @carried is some(marker) {
    markers.drop(marker, cell_under(event))
    @ended_in_drop = true
  }

  cancel()
}

pub fn cancel() { @drag = none }

fn cell_under(event: PointerEvent) -> Cell? {
  board = try page.rect("#board")
  side = markers.draft.side
  column = ((event.client_x - board.x) / board.width * F64(side)).floor()
  row = ((event.client_y - board.y) / board.height * F64(side)).floor()
  cell = Cell { column: try column.to_int(), row: try row.to_int() }
  if cell.is_on(side) { cell } else { none }
}

// A key can end the marking while the pointer is still down, and then no release is ever heard.
task let_go {
  restart on game.stage

  cancel()
}
