// What the desk shows once the paper is off.
import icons { Icon }
import ../answer
import ../game
import ../leaving
import ../record
import ../replay
import ../rules/pieces { Piece }
import ../rules/review { finding_for }
import ../wording { explanation, headline, piece_name, remark }
import ./glass { PieceIcon }
import ./moves { MovesToReplay }

pub view Debrief() {
  <div class="verdict" class.solved={game.verdict == :solved} tabindex="-1" autofocus>
    <h3>{headline(game.verdict)}</h3>
    <p>{explanation(game.verdict)}</p>
    if game.verdict == :solved and game.source == :dealt { <p>{reward()}</p> }
  </div>
  <ul class="rows findings">
    for i, piece in game.puzzle.solution key i { <FindingRow piece={piece}/> }
  </ul>
  <Onward/>
  <MovesToReplay/>
}

fn reward() -> Text {
  star = if game.has_looked_again {
    "Do it at first look for a star."
  } else {
    "That earns a star."
  }

  if record.is_complete { "{star} All eight mosaics are unwrapped!" } else { star }
}

view FindingRow(piece: Piece) {
  live finding = finding_for(piece, game.puzzle.solution, answer.pieces)

  <li>
    <PieceIcon kind={piece.kind} facing={piece.spot.facing}/>
    <div>
      <span>{piece_name(piece)}</span>
      <small>{remark(@finding)}</small>
    </div>
    <span class={if @finding == :right { "success" } else { "danger" }}>
      <Icon name={if @finding == :right { icons.check } else { icons.x }}/>
    </span>
  </li>
}

view Onward() {
  <div class="onward">
    if game.verdict != :solved {
      <button class="primary big" on.click={replay.play_all()}>"See the replay"</button>
    } else if game.level.next() is some(next) {
      <button class="primary big" on.click={leaving.choose(next)}>"Next mosaic"</button>
    }
    <button class="big" on.click={leaving.choose(game.level)}>"Try another"</button>
  </div>
  if game.verdict != :solved {
    <button class="big" on.click={game.try_again(replay.retry)}>
      "Try again from move {replay.retry.from + 1}"
    </button>
  }
}
