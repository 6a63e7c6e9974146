// The controls for placing markers: the cells of the board, and the tray beside it.
import icons { Icon }
import widgets/list_keys
import ../art/layout { board_size }
import ../dragging
import ../markers
import ../rules/draft { Marker }
import ../rules/grid { Cell, Facing, Side, all_cells }
import ./glass { PieceIcon, PieceOnBoard }

pub view Marks(side: Side) {
  <svg class="layer marks" viewBox="0 0 {board_size} {board_size}" aria-hidden="true">
    for i, marker in markers.draft.markers key i {
      piece = marker.piece() else continue
      <g class.carried={dragging.carried == some(i)}><PieceOnBoard piece={piece} side={side}/></g>
    }
  </svg>
}

// Only one cell is a stop for the Tab key, and the arrow keys lead to the others.
pub view Cells(side: Side) {
  var cursor = Cell { column: 0, row: 0 }

  <div class="layer cells" role="group" aria-label="Cells" style.--side={side}>
    for cell in all_cells(side) key cell {
      <Handle
        marker={markers.draft.marker_on(cell)}
        class="cell"
        id="cell-{cell.name()}"
        aria-label={cell_label(cell)}
        tabindex={if cell == @cursor { 0 } else { -1 }}
        on.focus={@cursor = cell}
        on.tap={markers.tap(cell)}
        on.keydown={press_key(event, cell, side)}
      ></Handle>
    }
  </div>
}

fn cell_label(cell: Cell) -> Text {
  index = markers.draft.marker_on(cell) else return cell.name()
  marker = markers.draft.markers[index]
  "{cell.name()}, {marker.kind.name} pointing {marker.facing.name}"
}

fn press_key(event: KeyEvent, cell: Cell, side: Side) {
  if event.key is "Delete" | "Backspace" { return markers.lift_from(cell) }
  next = if list_keys.move_for(event.key, :row) is some(move) {
    Cell { ..cell, column: step(move, cell.column, side) }
  } else {
    Cell { ..cell, row: step(list_keys.move_for(event.key, :column) else return, cell.row, side) }
  }

  event.prevent_default()
  Window.focus("cell-{next.name()}")
}

fn step(move: list_keys.Move, position: Int, side: Side) -> Int {
  list_keys.item_after(move, position, side, :stop, _ => true) else position
}

// A button from which a marker can also be dragged.
view Handle(marker: Size?, on.tap, children: view(), ...button) {
  <button
    class="plain"
    class.draggable={marker is not none}
    on.click={if dragging.is_tap(event) { on.tap() }}
    on.pointerdown={dragging.press(marker, event)}
    on.pointermove={dragging.follow(event)}
    on.pointerup={dragging.release(event)}
    on.pointercancel={dragging.cancel()}
    ...
  >
    children()
  </button>
}

// The marker that's under the pointer during a drag.
pub view CarriedMarker() {
  drag = dragging.drag else return
  marker = markers.draft.markers.get(drag.marker) else return

  if drag.has_moved {
    <div class="in-hand" style.translate="{drag.at.0}px {drag.at.1}px">
      <PieceIcon kind={marker.kind} facing={marker.facing}/>
    </div>
  }
}

pub view Tray() {
  <ul class="rows tray">
    for i, marker in markers.draft.markers key i { <TrayRow index={i} marker={marker}/> }
  </ul>
}

view TrayRow(index: Size, marker: Marker) {
  live name = marker_name(index)

  <li class.held={index == markers.draft.held}>
    <Handle
      marker={index}
      class="marker"
      aria-label="Pick up the {@name}"
      aria-pressed={index == markers.draft.held}
      on.tap={markers.hold(index)}
    >
      <PieceIcon kind={marker.kind} facing={marker.facing}/>
      <span>
        <b>{marker.kind.name}</b>
        <small>
          if marker.cell is some(cell) { "on {cell.name()}" } else { "not placed" }
        </small>
      </span>
    </Handle>
    <div class="segmented">
      for facing in Facing.all {
        <button
          class="icon"
          aria-label="Point the {@name} {facing.name}"
          aria-pressed={facing == marker.facing}
          on.click={markers.aim(index, facing)}
        >
          <Icon name={icons.arrow_up} style.rotate="{facing.degrees}deg"/>
        </button>
      }
    </div>
  </li>
}

// Twins are numbered, as in "fish" and "fish 2", so that their controls can be told apart.
fn marker_name(index: Size) -> Text {
  kind = markers.draft.markers[index].kind
  earlier = markers.draft.markers[..index].count(marker => marker.kind == kind)
  if earlier == 0 { kind.name } else { "{kind.name} {earlier + 1}" }
}
