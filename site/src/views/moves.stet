// The list of moves, and the controls that play them.
import icons { Icon }
import ../game
import ../playback { Pace }
import ../replay
import ../rules/slips { Slip }
import ../wording { badge_text, move_name }
import ./guides { MoveIcon }

// A move isn't named until it begins.
pub view MovesSoFar() {
  <ol class="rows moves" aria-label="Moves">
    for i, move in game.puzzle.moves key i {
      <li class.current={game.stage == :watching and i + 1 == playback.moves_begun}>
        if i < playback.moves_begun {
          <MoveIcon move={move} side={game.level.side}/>
          {move_name(move)}
        } else {
          <span class="muted">"Still to come"</span>
        }
      </li>
    }
  </ol>
}

pub view MovesToReplay() {
  <ol class="rows moves" aria-label="Moves">
    for i, move in game.puzzle.moves key i {
      <li class.current={replay.is_rewound and i + 1 == playback.moves_begun}>
        <div class="entry">
          <button class="plain move" data-tip="Replay move {i + 1}" on.click={replay.play_move(i)}>
            <MoveIcon move={move} side={game.level.side}/>
            <span class="name">{move_name(move)}</span>
          </button>
          slips = replay.slips_at(i)
          if not slips.is_empty() {
            <div class="slips">
              for slip in slips key slip.mistake { <SlipBadge slip={slip}/> }
            </div>
          }
        </div>
      </li>
    }
  </ol>
}

// Several moves may have the same badge, so a screen reader is told whose it is.
view SlipBadge(slip: Slip) {
  <button
    class="badge"
    aria-label="Move {slip.at + 1}: {badge_text(slip.mistake)}"
    aria-pressed={replay.slip == slip}
    on.click={replay.play_slip(slip)}
  >
    {badge_text(slip.mistake)}
  </button>
}

pub view PaceChoice() {
  <div class="segmented pace" role="group" aria-label="Pace">
    for pace in Pace.all {
      <button aria-pressed={pace == playback.pace} on.click={playback.set_pace(pace)}>
        {pace.label}
      </button>
    }
  </div>
}

pub view Scrubber() {
  <div class="scrubber">
    <button
      class="icon"
      aria-label={if playback.is_playing { "Pause" } else { "Play" }}
      on.click={playback.play_or_pause(game.move_count)}
    >
      <Icon name={if playback.is_playing { icons.pause } else { icons.play }}/>
    </button>
    <input
      type="range"
      aria-label="Moves made"
      min="0"
      max={game.move_count}
      step="0.05"
      value={playback.time}
      on.input={playback.jump_to(value)}
    />
  </div>
}
