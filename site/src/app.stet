import ./game
import ./views/bench { Bench }
import ./views/gallery { Gallery }

view Page() {
  <div class="page">
    <header class="masthead">
      <h1>"Which Way Up Now"</h1>
      <Gallery/>
    </header>
    <main class="studio">
      <Bench/>
      <section class="desk">
        <h2>{game.level.title}</h2>
        <p>{game.level.lesson}</p>
      </section>
    </main>
  </div>
}
