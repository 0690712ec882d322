// The colors and symbols that several parts of the screen share.
import extra/tui { Style }
import ../coverage { Reach }
import ../engine { Engine }
import ../response { Target, Verdict }

pub const heading = Style { bold: true }
pub const muted = Style { dim: true }
pub const key = Style { color: :cyan, bold: true }
pub const warning = Style { color: :yellow, bold: true }
pub const station = Style { color: :numbered(231), background: :numbered(27), bold: true }
pub const alarm = Style { color: :numbered(231), background: :numbered(201), bold: true }
pub const free_engine = Style { color: :numbered(16), background: :numbered(231), bold: true }
pub const busy_engine = Style { color: :numbered(16), background: :numbered(220), bold: true }

// A square is well covered if it can be reached with this many minutes to spare.
const spare_minutes = 3

// How well a square is covered.
pub table Band | background: u8 | fill_color: u8 | fill: Str {
  well_covered | 28             | 28             | " "
  covered      | 22             | 22             | " "
  gap          | 124            | 160            | "/"
  too_far      | 235            | 238            | "·"
}

pub fn Band.title(self, target: Target) -> Text {
  match self {
    :well_covered => "within {target - spare_minutes} min"
    :covered => "within {target}"
    :gap => "gap: engines out"
    :too_far => "too far"
  }
}

pub fn band_for(reach: Reach, target: Target) -> Band {
  // Each color means what the legend says.
  spec is_in_time = reach.seconds is some(seconds) and seconds <= 60 * target
  claim (result is :well_covered)
    == (reach.seconds is some(seconds) and seconds <= 60 * target - 180)
  claim (result is :well_covered | :covered) == is_in_time
  claim (result is :gap)
    == (not is_in_time and reach.best_case is some(best) and best <= 60 * target)

  match reach.verdict(target) {
    :on_time if response.is_within(reach.seconds, target - spare_minutes) => :well_covered
    :on_time => :covered
    :overlap => :gap
    :distance => :too_far
  }
}

test band_for {
  Reach { seconds: 420, best_case: 420 }, 10   => :well_covered
  Reach { seconds: 421, best_case: 60 }, 10    => :covered
  Reach { seconds: 600, best_case: 900 }, 10   => :covered
  Reach { seconds: 601, best_case: 600 }, 10   => :gap
  Reach { seconds: none, best_case: 601 }, 10  => :too_far
  Reach { seconds: none, best_case: none }, 10 => :too_far
  Reach { seconds: 60, best_case: 60 }, 4      => :well_covered
  Reach { seconds: 61, best_case: 60 }, 4      => :covered
  Reach { seconds: 1201, best_case: 1200 }, 20 => :gap
}

// Roads, marks and waves hide the fill, so the underline and the dimming are for a terminal with no
// colors.
pub fn Band.style(self) -> Style {
  Style {
    color: :numbered(@fill_color),
    background: :numbered(@background),
    underline: self is :gap,
    dim: self is :too_far,
  }
}

pub table verdict_style(verdict: Verdict) -> Style {
  :on_time  => Style { color: :green }
  :overlap  => Style { color: :red, bold: true }
  :distance => Style { color: :yellow, bold: true }
}

pub fn engine_style(engine: Engine) -> Style {
  if engine.is_free() { free_engine } else { busy_engine }
}
