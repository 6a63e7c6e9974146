// The row of mosaics to choose from. Each is half under paper until it has been solved.
import icons { Icon }
import ../art/pictures { stones_across }
import ../art/stones { thumbnail_patches }
import ../game
import ../leaving
import ../record { Standing }
import ../rules/levels { Level }
import ./tiles { Patches }

var standing_before_peeling = Standing.unsolved

task note_standing {
  run while game.stage != :peeling
  restart on record.standing(game.level)

  @standing_before_peeling = record.standing(game.level)
}

// A win is saved at the press, but showing it before the paper is off would spoil the peeling.
fn shown_standing(level: Level) -> Standing {
  if game.stage == :peeling and level == game.level { return @standing_before_peeling }
  record.standing(level)
}

pub view Gallery() {
  <nav class="gallery" aria-label="Mosaics">
    for level in Level.all {
      standing = shown_standing(level)
      <button
        class="plain"
        aria-label="{level.number()}. {level.title}"
        aria-description={standing.label}
        data-tip="{level.title}, {standing.label}"
        aria-current={if level == game.level { "true" } else { "false" }}
        on.click={leaving.choose(level)}
      >
        <svg class="picture" viewBox="0 0 {stones_across} {stones_across}" aria-hidden="true">
          <Patches patches={thumbnail_patches(level)}/>
        </svg>
        match standing {
          :unsolved => <span class="wrapping">"{level.number()}"</span>
          :solved => {}
          :starred => <Icon class="star" name={icons.star}/>
        }
      </button>
    }
  </nav>
}
