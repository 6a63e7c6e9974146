// The workbench, where the sheet lies.
import ../cover
import ../game
import ../playback
import ../replay
import ../rules/grid { Side, column_name }
import ../wording { move_name, parting, ruling }
import ../workshop
import ./axis { Axis }
import ./guides { Guide }
import ./layers { Backing, BareStones, Mosaic }
import ./markers { Cells, Marks }
import ./moves { Scrubber }
import ./paper { Fold, Grain }

live side = game.level.side

pub view Bench() {
  <section class="bench" id="bench" aria-label="Workbench">
    <div class="board" id="board">
      <Rulers side={@side}/>
      <Grain/>
      // While the paper is on, nothing of the mosaic is in the page.
      match game.stage {
        :in_workshop => {
          <BareStones/>
          <Axis/>
          <Marks side={@side}/>
          <Cells side={@side}/>
        }
        :studying => <Mosaic/>
        :gluing => {
          <Mosaic/>
          <Fold cover={cover.extent}><Backing/></Fold>
        }
        :watching => <Backing/>
        :marking => {
          <Backing/>
          <Marks side={@side}/>
          <Cells side={@side}/>
        }
        :peeling => {
          <Mosaic/>
          <Fold cover={cover.extent}>
            <Backing/>
            <Marks side={@side}/>
          </Fold>
        }
        :reviewing => <Mosaic/>
      }
      if game.move_under_way is some(move) {
        <Guide move={move} progress={playback.progress} travel={playback.travel} side={@side}/>
      }
    </div>
    <p class="caption" role="status">{caption()}</p>
    if game.stage == :reviewing { <Scrubber/> }
  </section>
}

fn caption() -> Text {
  match game.stage {
    :in_workshop => ruling(workshop.flaw)
    :studying | :gluing => "Remember each piece’s cell, and the way its tip points."
    :watching => latest_move() else "Here come the moves."
    :marking | :peeling => "Which way up now?"
    :reviewing => replay_caption()
  }
}

fn replay_caption() -> Text {
  if not replay.is_rewound {
    if replay.has_ghosts {
      return "The solid pieces are real, and the dashed ones are your marks."
    }

    return "This is how the mosaic landed."
  }

  if replay.slip is some(slip) and slip.at < playback.moves_begun <= slip.end() {
    return parting(slip, playback.moves_begun - 1)
  }

  if latest_move() is some(move) { return move }
  if game.verdict is :reoriented(_) | :unexplained {
    return "To land on your marks, they’d have had to start on the dashes."
  }

  "This is how the mosaic began."
}

fn latest_move() -> Text? {
  move = try game.puzzle.moves.get(playback.moves_begun - 1)
  "Move {playback.moves_begun} of {game.move_count}: {move_name(move)}"
}

// The letters and numbers are on the bench, so they stay put while the sheet moves.
view Rulers(side: Side) {
  <div class="ruler along-top" aria-hidden="true">
    for column in 0..side { <span>{column_name(column)}</span> }
  </div>
  <div class="ruler down-side" aria-hidden="true">
    for row in 1..=side { <span>"{row}"</span> }
  </div>
}
