// The row of mosaics to choose from.
import ../art/pictures { stones_across }
import ../art/stones { thumbnail_patches }
import ../game
import ../rules/levels { Level }
import ./tiles { Patches }

pub view Gallery() {
  <nav class="gallery" aria-label="Mosaics">
    for level in Level.all {
      <button
        class="plain"
        aria-label="{level.number()}. {level.title}"
        aria-current={if level == game.level { "true" } else { "false" }}
        on.click={game.deal(level)}
      >
        <svg viewBox="0 0 {stones_across} {stones_across}" aria-hidden="true">
          <Patches patches={thumbnail_patches(level)}/>
        </svg>
      </button>
    }
  </nav>
}
