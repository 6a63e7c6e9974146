import icons { Icon }
import widgets/dialog
import widgets/toasts
import widgets/tooltips
import ./commands
import ./game
import ./leaving
import ./link { BrowserCopier, Copier }
import ./playback
import ./record
import ./rules/draft { Draft }
import ./rules/levels { Level }
import ./views/bench { Bench }
import ./views/desk { Desk }
import ./views/gallery { Gallery }
import ./views/help { Help }
import ./views/markers { CarriedMarker }
import ./waiting
import ./workshop

with Copier = BrowserCopier {}

// Only a right answer to a dealt puzzle goes in the record, once it's been handed in. Only a first
// look earns a star.
claim before record.add(level, is_first_look) {
  game.source == :dealt
    and game.stage == :peeling
    and game.verdict == :solved
    and level == game.level
    and is_first_look != game.has_looked_again
}

// The page only saves to record a win, set the pace or keep a design. Where those last two may
// write is for their own claims to say.
claim never uses Storage except [Storage.get, record.add, playback.set_pace, workshop.keep]

// A kept design is only ever replaced by what's on the board in the workshop.
claim before workshop.keep(draft) { game.stage == :in_workshop and draft == workshop.draft }

// Unless the player has said yes to clearing the board, a design is only saved after a marker has
// been placed, turned or lifted.
claim before workshop.keep(_) {
  dialog.confirm(title: "Clear the board?") returned true
    or Draft.tap called
    or Draft.aim called
    or Draft.place called
    or Draft.lift called
}

// A round only counts as dealt if its puzzle is fresh from the dealer: for that very mosaic, and
// from a seed that was drawn at random.
claim before game.begin(level, fresh, source) {
  if source == :dealt {
    any Level.deal(dealt, seed) returned puzzle {
      dealt == level and puzzle == fresh and Random.below returned seed
    }
  }
}

// No mosaic is dealt over a round that's under way, unless the player has agreed to leave it.
claim before game.deal(_) {
  dialog.confirm(title: "Leave this round?") returned true or not game.is_under_way
}

// Whatever the question, the round and the shortcuts wait for it.
claim never uses dialog.confirm except [waiting.ask]

// The page opens on a link's puzzle, or else on the first mosaic that's still to be solved.
task open_page {
  if link.from_address() is some((level, puzzle)) { return game.open_link(level, puzzle) }
  if link.is_in_address() {
    toasts.show(
      "That link is damaged, too long or not a fair puzzle, so here’s a fresh one.",
      kind: :warning,
    )
  }

  // There's no round to leave yet, so this never asks. But the prover can't see that, and the claim
  // on `game.deal` needs every deal to check.
  leaving.choose(record.first_unsolved() else :rooster)
}

view Page() {
  <div class="page" on.keydown={commands.press(event)}>
    <header class="masthead">
      <h1>"Which Way Up Now"</h1>
      <button
        class="ghost icon"
        aria-label="How to play"
        data-tip="How to play"
        on.click={waiting.show_help(true)}
      >
        <Icon name={icons.circle_help}/>
      </button>
      <Gallery/>
    </header>
    <main class="studio" class.revealing={game.stage is :peeling | :reviewing}>
      <Bench/>
      <Desk/>
    </main>
    if waiting.is_help_open { <Help/> }
    <dialog.ConfirmDialog/>
    <CarriedMarker/>
    <toasts.ToastList/>
    <tooltips.Tooltips/>
  </div>
}
