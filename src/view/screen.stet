// Lays out the screen.
import extra/term_ui as ui
import ../app { App }
import ./keys
import ./map

// This runs again after every key or timer, so the state changes only inside handlers.
pub fn show(edit state: App) {
  ui.with_size((columns, rows) => {
    scale = map.scale_for(columns, rows) else return ui.text(
      "The county needs a terminal of at least 80 by 24. Enlarge it, or press q to quit."
    )

    ui.canvas((edit frame) => map.draw(edit frame, scale, state.map, state.cursor))
  })

  keys.handle(edit state)
}
