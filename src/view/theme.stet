// The colors and symbols that several parts of the screen share.
import extra/tui { Style }
import ../clock
import ../coverage { Reach }
import ../engine { Engine }
import ../response { Verdict }

pub const heading = Style { bold: true }
pub const muted = Style { dim: true }
pub const key = Style { color: :cyan, bold: true }
pub const warning = Style { color: :yellow, bold: true }
pub const station = Style { color: :numbered(231), background: :numbered(27), bold: true }
pub const alarm = Style { color: :numbered(231), background: :numbered(201), bold: true }
pub const free_engine = Style { color: :numbered(16), background: :numbered(231), bold: true }
pub const busy_engine = Style { color: :numbered(16), background: :numbered(220), bold: true }

// Within this time, a square is well covered.
const quick = 7 * clock.minute

// How well a square is covered.
pub table Band | background: u8 | fill_color: u8 | fill: Str | title: Str {
  well_covered | 28             | 28             | " "       | "within 7 min"
  covered      | 22             | 22             | " "       | "within 10"
  gap          | 124            | 160            | "/"       | "gap: engines out"
  too_far      | 235            | 238            | "·"       | "too far"
}

pub fn band_for(reach: Reach) -> Band {
  // Each color means what the legend says.
  spec is_in_time = reach.seconds is some(seconds) and seconds <= 600
  claim (result is :well_covered) == (reach.seconds is some(seconds) and seconds <= 420)
  claim (result is :well_covered | :covered) == is_in_time
  claim (result is :gap) == (not is_in_time and reach.best_case is some(best) and best <= 600)

  match reach.verdict() {
    :on_time if reach.seconds is some(seconds) and seconds <= quick => :well_covered
    :on_time => :covered
    :overlap => :gap
    :distance => :too_far
  }
}

test band_for {
  Reach { seconds: 420, best_case: 420 }   => :well_covered
  Reach { seconds: 421, best_case: 60 }    => :covered
  Reach { seconds: 600, best_case: 900 }   => :covered
  Reach { seconds: 601, best_case: 600 }   => :gap
  Reach { seconds: none, best_case: 601 }  => :too_far
  Reach { seconds: none, best_case: none } => :too_far
}

// Roads, marks and waves hide the fill, so the underline and the dimming are for a terminal with no
// colors.
pub fn Band.style(self) -> Style {
  Style {
    color: :numbered(@fill_color),
    background: :numbered(@background),
    underline: self is :gap,
    dim: self is :too_far,
  }
}

pub table verdict_style(verdict: Verdict) -> Style {
  :on_time  => Style { color: :green }
  :overlap  => Style { color: :red, bold: true }
  :distance => Style { color: :yellow, bold: true }
}

pub fn engine_style(engine: Engine) -> Style {
  if engine.is_free() { free_engine } else { busy_engine }
}
