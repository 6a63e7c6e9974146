import widgets/toasts
import widgets/tooltips
import ./views/bench { Bench }
import ./views/desk { Desk }
import ./views/gallery { Gallery }
import ./views/markers { CarriedMarker }

view Page() {
  <div class="page">
    <header class="masthead">
      <h1>"Which Way Up Now"</h1>
      <Gallery/>
    </header>
    <main class="studio">
      <Bench/>
      <Desk/>
    </main>
    <CarriedMarker/>
    <toasts.ToastList/>
    <tooltips.Tooltips/>
  </div>
}
