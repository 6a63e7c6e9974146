// What the desk shows while the workshop is open.
import icons { Icon }
import ../game
import ../workshop
import ./markers { Tray }

pub view WorkshopDesk() {
  <p>
    "Set down up to six pieces, and tap one to turn it. "
    "Twins that mirror each other would hide a wrong flip, so a symmetric design is rejected."
  </p>
  <Tray/>
  <div class="onward">
    <button
      class="primary big"
      disabled={workshop.flaw is not none}
      on.click={workshop.use_design()}
    >
      "Use this design"
    </button>
    <button class="big" on.click={game.leave_workshop()}>"Back"</button>
  </div>
  <div class="row extras">
    <button class="ghost small" disabled={workshop.is_empty} on.click={workshop.clear_board()}>
      <Icon name={icons.eraser}/>
      "Clear the board"
    </button>
  </div>
}
