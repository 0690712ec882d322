// One station's settings. They take the sidebar's place, so that the map shows each one's effect.
import extra/term_ui as ui
import extra/tui { Style }
import ../app { App, Entry, Setting }
import ../calls { CallKind }
import ../clock
import ../engine { suits }
import ../fleet { Futility }
import ../station { Station, staffed_turnout }
import ./sidebar
import ./theme

table title(setting: Setting) -> Str {
  :crew          => "Crew"
  :day_turnout   => "Day turnout"
  :night_turnout => "Night turnout"
  :cover_delay   => "Ask for cover"
  :lending       => "Lend engines"
}

table meaning(setting: Setting) -> Str {
  :crew          => "A staffed crew waits at the station. Volunteers have to get there first."
  :day_turnout   => "How long the crew takes to get an engine rolling, from 06:00 to 18:00."
  :night_turnout => "How long the crew takes to get an engine rolling, from 18:00 to 06:00."
  :cover_delay   => "When calls empty this station, how soon an idle engine should shift here."
  :lending       => "Whether this station's idle engines may go and stand by at an empty one."
}

pub fn value(shown: Station, setting: Setting) -> Text {
  match setting {
    :crew => if shown.is_staffed { "staffed" } else { "volunteers" }
    :day_turnout | :night_turnout if shown.is_staffed => clock.span_text(staffed_turnout)
    :day_turnout => clock.span_text(shown.day_turnout)
    :night_turnout => clock.span_text(shown.night_turnout)
    :cover_delay => match shown.cover_delay {
      none => "never"
      some(0) => "at once"
      some(delay) => "after {delay / clock.minute} min"
    }
    :lending => shown.lending.title
  }
}

table warning(futility: Futility) -> Str {
  :no_engines => "This station has no engines of its own, so it never asks for cover."
  :no_lender  => "No other station could lend an engine, so asking for cover does nothing."
}

// A warning takes the explanation's place, since the screen has no row to spare.
pub fn explain(state: App, letter: Char, selected: Entry) {
  if selected is :setting(:cover_delay)
      and state.county.fleet.futility_of_asking(letter) is some(futility) {
    ui.label(warning(futility), style: theme.warning)
  } else {
    ui.label(explanation(state, selected))
  }
}

fn explanation(state: App, entry: Entry) -> Text {
  match entry {
    :setting(setting) => meaning(setting)
    :engine(number) => {
      engine = state.county.fleet.engines.first_where(each => each.number == number)
        else panic("the selected engine exists")
      duties = CallKind.all.filter(kind => suits(engine.kind, kind)).map(kind => kind.title)
      "A {engine.kind.name} engine answers these calls: {duties.join(", ")}."
    }
  }
}

pub fn show(state: App, letter: Char, selected: Entry) {
  ui.label("Station {letter}", style: theme.heading)
  for setting in Setting.all {
    text = title(setting).pad_end(14) + value(state.county.fleet.station(letter), setting)
    ui.label(text, style: Style { reverse: selected == :setting(setting) })
  }

  ui.label("")
  housed = state.county.fleet.engines_of(letter)
  ui.label(if housed.is_empty() { "No engines yet" } else { "Its engines" }, style: theme.heading)
  for engine in housed {
    style = Style { reverse: selected == :engine(engine.number) }
    ui.column(style: style, () => sidebar.show_engine(engine, state.county.now))
  }
}
