// The workbench, where the sheet lies.
import ../art/motion { Part }
import ../game
import ../playback
import ../rules/grid { Cell, Side, column_name }
import ../rules/pieces { carry_all }
import ../rules/sheet { Sheet }
import ../wording { headline, move_name }
import ./glass { PieceOnBoard }
import ./guides { Guide }
import ./markers { Cells, Marks }
import ./panels { Panels }
import ./paper { Fold, Grain, Paper }
import ./tiles { Tiles }

live side = game.level.side
live sheet = Sheet(@side).after_all(game.moves_made)
live pieces = carry_all(game.puzzle.design.pieces, game.moves_made, @side)

fn lies_on(part: Part, cell: Cell) -> Bool { part.has(cell, game.move_under_way, @side) }

pub view Bench() {
  <section class="bench" id="bench" aria-label="Workbench">
    <div class="board" id="board">
      <Rulers side={@side}/>
      <Grain/>
      match game.stage {
        :studying => <Mosaic/>
        :gluing => {
          <Mosaic/>
          <Fold cover={game.cover}><Backing/></Fold>
        }
        :watching => <Backing/>
        :marking => {
          <Backing/>
          <Marks side={@side}/>
          <Cells side={@side}/>
        }
        :peeling => {
          <Mosaic/>
          <Fold cover={game.cover}>
            <Backing/>
            <Marks side={@side}/>
          </Fold>
        }
        :reviewing => <Mosaic/>
      }
      if game.move_under_way is some(move) {
        <Guide move={move} progress={playback.progress} travel={playback.travel} side={@side}/>
      }
    </div>
    <p class="caption" role="status">{caption()}</p>
  </section>
}

fn caption() -> Text {
  match game.stage {
    :studying | :gluing => "Remember each piece’s cell, and the way its tip points."
    :watching => latest_move() else "Here come the moves."
    :marking | :peeling => "Which way up now?"
    :reviewing => headline(game.verdict)
  }
}

fn latest_move() -> Text? {
  move = try game.puzzle.moves.get(playback.moves_begun - 1)
  "Move {playback.moves_begun} of {game.move_count}: {move_name(move)}"
}

view Mosaic() {
  <Panels move={game.move_under_way} travel={playback.travel} side={@side}>
    view contents(part) {
      <g class="mosaic">
        <Tiles level={game.level} tiles={@sheet.tiles.filter(it => lies_on(part, it.spot.cell))}/>
        for i, piece in @pieces key i {
          if lies_on(part, piece.spot.cell) { <PieceOnBoard piece={piece} side={@side}/> }
        }
      </g>
    }
  </Panels>
}

// While the paper is on, nothing of the mosaic is in the page.
view Backing() {
  <Panels move={game.move_under_way} travel={playback.travel} side={@side}>
    view contents(part) {
      <Paper tiles={@sheet.tiles.filter(it => lies_on(part, it.spot.cell))} side={@side}/>
    }
  </Panels>
}

// The letters and numbers are on the bench, so they stay put while the sheet moves.
view Rulers(side: Side) {
  <div class="ruler along-top" aria-hidden="true">
    for column in 0..side { <span>{column_name(column)}</span> }
  </div>
  <div class="ruler down-side" aria-hidden="true">
    for row in 1..=side { <span>"{row}"</span> }
  </div>
}
