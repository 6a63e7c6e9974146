// The layers that are stacked on the board. Each shows the moment that the playhead is at.
import ../art/layout { board_size }
import ../art/motion { Part, parts_for }
import ../game
import ../playback
import ../replay
import ../rules/moves { Move }
import ../rules/pieces { Piece, carry_all }
import ../rules/sheet { Sheet, Tile }
import ../rules/slips { Step }
import ./glass { PieceOnBoard }
import ./panels { Panels }
import ./paper { Paper }
import ./tiles { Tiles }

live side = game.level.side
live sheet = Sheet(@side).after_all(game.moves_made)

fn tiles_on(part: Part) -> List<Tile> {
  @sheet.tiles.filter(tile => part.has(tile.spot.cell, game.move_under_way, @side))
}

pub view Backing() {
  <Panels move={game.move_under_way} travel={playback.travel} side={@side}>
    view contents(part) { <Paper tiles={tiles_on(part)} side={@side}/> }
  </Panels>
}

pub view BareStones() {
  <svg class="layer" viewBox="0 0 {board_size} {board_size}">
    <Tiles level={game.level} tiles={@sheet.tiles}/>
  </svg>
}

// The stones, and then the glass. In a replay, see-through paper and most ghosts come between.
pub view Mosaic() {
  live is_replaying = game.stage == :reviewing and replay.is_rewound

  <Panels move={game.move_under_way} travel={playback.travel} side={@side}>
    view contents(part) {
      <Tiles level={game.level} tiles={tiles_on(part)}/>
      if game.stage == :reviewing {
        <g class="tracing" class.shown={@is_replaying}>
          <Paper tiles={tiles_on(part)} side={@side}/>
        </g>
      }
    }
  </Panels>
  if replay.has_ghosts and not replay.are_ghosts_on_top { <MentalPicture/> }
  <div class="layer real" role="group" aria-label="The pieces">
    <Pieces
      pieces={carry_all(game.puzzle.design.pieces, game.moves_made, @side)}
      move={game.move_under_way}
    />
  </div>
  if replay.has_ghosts and replay.are_ghosts_on_top { <MentalPicture/> }
}

view MentalPicture() {
  made = game.moves_made.size
  pieces = replay.ghosts.after(made)
  step: Step = if game.move_under_way is none { :stay } else { replay.ghosts.step(made) }

  <div
    class="layer ghosts"
    class.on-top={replay.are_ghosts_on_top}
    role="group"
    aria-label="Your mental picture"
  >
    match step {
      :stay => <Pieces pieces={pieces} move={none}/>
      :make(move) => <Pieces pieces={pieces} move={move}/>
      :make_unturned(move) => <UnturnedPieces pieces={pieces} move={move}/>
    }
  </div>
}

view Pieces(pieces: List<Piece>, move: Move?) {
  <Panels move={move} travel={playback.travel} side={@side}>
    view contents(part) {
      for i, piece in pieces key i {
        if part.has(piece.spot.cell, move, @side) { <PieceOnBoard piece={piece} side={@side}/> }
      }
    }
  </Panels>
}

// These go wherever their panel takes them, but don't turn or tilt with it.
view UnturnedPieces(pieces: List<Piece>, move: Move) {
  for part in parts_for(move) {
    pose = part.pose(move, playback.travel, @side)
    for i, piece in pieces key i {
      if not part.has(piece.spot.cell, move, @side) { continue }
      (x, y) = pose.shift_of(piece.spot.cell, @side)
      <svg
        class="layer"
        viewBox="0 0 {board_size} {board_size}"
        style.transform="translate({x}%, {y}%)"
      >
        <PieceOnBoard piece={piece} side={@side}/>
      </svg>
    }
  }
}
