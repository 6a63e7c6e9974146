// Where the focus goes, and when the page scrolls to the bench. It follows the round, which needn't
// know about either.
import page
import ./game { Stage }
import ./playback

pub fn show_bench() { Window.scroll_into_view("bench") }

pub fn focus_first_cell() { Window.focus("cell-A1") }

// Only a change of stage counts, so opening the page takes no focus.
task follow_stage {
  loop {
    left = game.stage
    await until game.stage != left
    arrive_at(game.stage)
  }
}

fn arrive_at(stage: Stage) {
  match stage {
    :studying => arrive_at_study()
    :in_workshop | :marking => focus_first_cell()
    :gluing | :peeling => show_bench()

    // The Pause button and the verdict take the focus themselves, by `autofocus`.
    :watching | :reviewing => {}
  }
}

// What had the focus may go with the last screen, which only shows once Study has been drawn.
action arrive_at_study() {
  restart if running

  await next_draw()
  if not page.exists(":focus") { Window.focus("study-words") }

  // This comes last, since the focus scrolls to the words, and a short window can't show both.
  show_bench()
}

// In a short window, the control that set the sheet moving may be far from it.
task follow_moves {
  run while playback.is_moving

  show_bench()
}
