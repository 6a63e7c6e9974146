// The workbench, where the sheet lies.
import ../art/layout { board_size }
import ../game
import ../rules/grid { Side }
import ../rules/sheet { Sheet }
import ../wording { column_name }
import ./glass { PieceOnBoard }
import ./tiles { Tiles }

pub view Bench() {
  live side = game.level.side

  <section class="bench" aria-label="Workbench">
    <div class="board" style.--side={@side}>
      <Rulers side={@side}/>
      <svg class="layer" viewBox="0 0 {board_size} {board_size}">
        <Tiles level={game.level} tiles={Sheet(@side).tiles}/>
        for i, piece in game.puzzle.design.pieces key i {
          <PieceOnBoard piece={piece} side={@side}/>
        }
      </svg>
    </div>
  </section>
}

// The letters and numbers are on the bench, so they stay put while the sheet moves.
view Rulers(side: Side) {
  <div class="ruler along-top" aria-hidden="true">
    for column in 0..side { <span>{column_name(column)}</span> }
  </div>
  <div class="ruler down-side" aria-hidden="true">
    for row in 1..=side { <span>"{row}"</span> }
  </div>
}
