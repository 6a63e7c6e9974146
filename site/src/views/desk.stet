// The words and controls beside the bench, which change with the stage of the round.
import icons { Icon }
import widgets/dialog
import ../game { Stage }
import ../link
import ../playback
import ../wording { spot_name }
import ../workshop
import ./debrief { Debrief }
import ./glass { PieceIcon }
import ./markers { Tray }
import ./moves { MovesSoFar, PaceChoice }
import ./workshop_desk { WorkshopDesk }

pub view Desk() {
  <section class="desk" class.studying={game.stage == :studying}>
    <hgroup>
      <h2>{game.level.title}</h2>
      <p>{subtitle()}</p>
    </hgroup>
    if game.stage != :in_workshop { <Steps/> }
    match game.stage {
      :in_workshop => <WorkshopDesk/>
      :studying => <Study/>
      :gluing | :watching => <Watch/>
      :marking => <Mark/>
      :peeling => <p>"Off comes the paper…"</p>
      :reviewing => {
        <Debrief/>
        <div class="row extras"><ShareButton/></div>
      }
    }
  </section>
}

fn subtitle() -> Str {
  if game.stage == :in_workshop { return "Lay out a design to play, or to send to a friend." }
  match game.source {
    :dealt => game.level.lesson
    :linked => "A puzzle from a link."
    :homemade => "Your own design, with fresh moves."
    :retried => "Another go at the last puzzle."
  }
}

table step_of(stage: Stage) -> Str {
  :in_workshop or :studying => "Study"
  :gluing or :watching      => "Watch"
  :marking                  => "Mark"
  :peeling or :reviewing    => "Reveal"
}

view Steps() {
  <ol class="steps" aria-label="Steps">
    for step in ["Study", "Watch", "Mark", "Reveal"] {
      <li aria-current={if step == step_of(game.stage) { "step" } else { "false" }}>
        {step}
      </li>
    }
  </ol>
}

view Study() {
  <p id="study-words" tabindex="-1">
    "Paper will hide this mosaic while it makes {game.move_count.with_noun("move", "moves")}. "
    "Follow the colored glass in your head, and then mark where it landed."
  </p>
  <ul class="rows starts">
    for i, piece in game.puzzle.design.pieces key i {
      <li>
        <PieceIcon kind={piece.kind} facing={piece.spot.facing}/>
        <span>"The " <b>{piece.kind.name}</b> " starts on {spot_name(piece.spot)}."</span>
      </li>
    }
  </ul>
  <button class="primary big" on.click={game.glue_paper()}>"Glue on the paper"</button>
  <PaceChoice/>
  <div class="row extras">
    // Using a design would drop the round without asking, and a second look is part of one.
    if not game.has_looked_again {
      <button class="ghost small" on.click={workshop.open()}>
        <Icon name={icons.pencil_ruler}/>
        "Lay your own"
      </button>
    }
    <ShareButton/>
  </div>
}

view Watch() {
  <button
    class="primary big"
    autofocus={game.stage == :watching}
    disabled={game.stage != :watching}
    on.click={playback.play_or_pause(game.move_count)}
  >
    if playback.is_playing or game.stage == :gluing {
      <Icon name={icons.pause}/>
      "Pause"
    } else {
      <Icon name={icons.play}/>
      if playback.is_mid_move { "Go on" } else { "Next move" }
    }
  </button>
  <PaceChoice/>
  <MovesSoFar/>
}

view Mark() {
  <p>"Tap the cell where each piece landed. Tap it again to turn it."</p>
  <Tray/>
  <button class="primary big" disabled={not game.can_peel} on.click={game.peel()}>
    "Peel off the paper"
  </button>
  <MovesSoFar/>
  <div class="row extras">
    <button class="ghost small" on.click={game.look_again()}>
      <Icon name={icons.eye}/>
      "Look again"
    </button>
    if game.source == :dealt and not game.has_looked_again {
      <small class="muted">"A first look earns a star."</small>
    }
  </div>
}

// A link spells out the design, so one that's shown has to go when this button does.
view ShareButton() {
  var uncopied: Text? = none

  <button class="ghost small" on.click={@uncopied = await link.share(game.level, game.puzzle)}>
    <Icon name={icons.link}/>
    "Copy a link"
  </button>
  if @uncopied is some(address) {
    <dialog.Dialog class="flow" aria-label="Copy a link" on.close={@uncopied = none}>
      <label>
        "This browser wouldn’t copy it. Here’s the link:"
        <textarea readonly autofocus rows="5" value={address}></textarea>
      </label>
      <button class="primary" on.click={@uncopied = none}>"Done"</button>
    </dialog.Dialog>
  }
}
