// The two lines at the bottom of the screen, which list the keys that matter now.
import extra/term_ui as ui
import extra/tui { Run, Style }
import ../app { App, Paint, Pen }
import ./map
import ./notices
import ./station_panel
import ./theme

// Each hint is a key and what it does, with commas between hints.
fn line(hints: Str) {
  var runs = List<Run>()
  for hint in hints.split(',') {
    (key, some(action)) = hint.trim().cut(' ') else panic("a hint names an action")
    if not runs.is_empty() { runs.push(Run { text: "  " }) }
    runs.extend([Run { text: key, style: theme.key }, Run { text: " {action}" }])
  }

  ui.styled_text(runs, wraps: false)
}

fn paint_title(paint: Paint) -> Text {
  match paint {
    :ground(ground) => ground.name
    :zone(some(zone)) => "{map.zone_symbol(zone)} {zone.title}"
    :zone(none) => "erase"
  }
}

fn palette_line(pen: Pen) {
  var runs = List<Run>()
  for at, paint in pen.palette.paints() {
    runs.extend([
      Run { text: "{at + 1} ", style: theme.key },
      Run { text: paint_title(paint), style: Style { reverse: paint == pen.paint } },
      Run { text: "  " },
    ])
  }

  ui.styled_text(runs, wraps: false)
}

pub fn show(state: App, columns: Size) {
  match state.mode {
    :watching => {
      if state.county.fleet.letter_at(state.cursor) is none {
        line("Arrows move, Tab next station, s build, r roads, c calls, </> target, w save")
      } else {
        line("Enter settings, m move, 1-9 bring engine, x close, Tab next, </> target, w save")
      }

      line("Space pause, +/- speed, f kind, v report, y end year, t trial, ? help, q quit")
    }
    :carrying(letter, _) => {
      ui.label("Moving station {letter}. The map shows what it would cover from here.")
      line("Arrows move it, Enter put it down, Esc put it back")
    }
    :adjusting(letter, selected) => {
      station_panel.explain(state, letter, selected)
      action = if selected is :engine(_) { "x retire" } else { "←→ change" }
      line("↑↓ choose, {action}, p/l/b add pumper/ladder/brush, Tab next, Esc done")
    }
    :report(id) => {
      plan_hints = if id is :trial(_) { ", p see its plan, b go back to its plan" } else { "" }
      notices.show_over(
        state.notice,
        columns,
        gives_way: :upper,
        upper: () => line("w save{plan_hints}"),
        lower: () => line(
          "↑↓ other reports, o/d map of overlap/distance, y end year, t trial, Esc back"
        ),
      )
    }
    :trial_plan(_) => {
      notices.show(state.notice, columns)
      line("b go back to this plan, Esc back to the report")
    }
    :go_back_question(trial, _) => {
      ui.label(
        "Go back to trial {trial + 1}? Today's plan is no trial's, and would be lost.",
        style: theme.warning,
      )
      line("b go back, Esc cancel")
    }
    :slow_call_map(_, _) => line("o overlap, d distance, Esc back to the report")
    :help => line("Esc back")
    :quitting => {
      question = if state.has_unsaved_work() {
        "Quit? You have unsaved work. To keep it, press Esc and then w."
      } else {
        "Quit?"
      }

      ui.label(question, style: theme.warning)
      line("q quit, Esc stay")
    }
    :drawing(pen) => {
      palette_line(pen)
      line(
        if pen.is_down {
          "Arrows draw, Enter lift the pen, Esc done"
        } else {
          "Arrows move, Enter put the pen down, Esc done"
        }
      )
    }
  }
}
