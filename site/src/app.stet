import icons { Icon }
import widgets/toasts
import widgets/tooltips
import ./commands
import ./views/bench { Bench }
import ./views/desk { Desk }
import ./views/gallery { Gallery }
import ./views/help { Help }
import ./views/markers { CarriedMarker }

view Page() {
  <div class="page" on.keydown={commands.press(event)}>
    <header class="masthead">
      <h1>"Which Way Up Now"</h1>
      <button
        class="ghost icon"
        aria-label="How to play"
        data-tip="How to play"
        on.click={commands.show_help(true)}
      >
        <Icon name={icons.circle_help}/>
      </button>
      <Gallery/>
    </header>
    <main class="studio">
      <Bench/>
      <Desk/>
    </main>
    if commands.shows_help { <Help/> }
    <CarriedMarker/>
    <toasts.ToastList/>
    <tooltips.Tooltips/>
  </div>
}
