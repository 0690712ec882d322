// What each notice says, which rows it takes, and how long it stays.
import bytes
import io
import unicode
import extra/term_ui as ui
import ../app { Notice, SaveOutcome }
import ./theme

const notice_time = 4s
const drawing_time = 50ms

fn wording(notice: Notice) -> Text {
  match notice {
    :no_station => "There's no station here. Tab goes to one, and s builds one."
    :refused(refusal) => refusal.message
    :fixed_turnout => "A staffed crew's turnout is fixed. Change the crew to volunteers first."
    :year_over(number) => "Year {number} is over. Press v on the map for its report."
    :needs_trial => "That needs a trial's report. Press t to run a trial."
    :would_retire(busy) =>
      "Going back would retire engine {busy.number}, which is on a call. Try once it's free."
    :went_back(trial, had_other_target) => {
      remark = if had_other_target { " Its target came back too." } else { "" }
      "You're back at the plan of trial {trial + 1}.{remark}"
    }
    :save(outcome, trial_count) => save_wording(outcome, trial_count)
  }
}

// A save that passed its own file over says why, on a line of its own.
fn save_wording(outcome: SaveOutcome, trial_count: Size) -> Text {
  trials = trial_count.with_noun("trial", "trials")
  ending = match outcome.ending {
    :written(path) => "Saved the plan and {trials} in {path.display()}"
    :failed(cause) => failure_wording(cause)
  }

  match outcome.passed_over {
    none => ending
    some(:changed(path)) => "{path.display()} has changed, so it was left alone.\n{ending}"
    some(:unwritable(cause)) => "{failure_wording(cause)}\n{ending}"
  }
}

fn failure_wording(cause: io.Error) -> Text { "Can't save {cause.unquoted()}" }

// There are never more than two, even if a file's name has line breaks in it.
fn lines_of(notice: Notice?) -> List<Text> {
  text = wording(notice else return [])
  (first, rest) = text.cut('\n')
  if rest is some(second) { [first, second] } else { [first] }
}

// One that's too long for the row, as a file's path can make it, loses its middle. Its end has the
// file's own name, and why a save failed.
fn show_line(text: Str, columns: Size) {
  if unicode.display_width(text) <= columns { return ui.label(text, style: theme.warning) }
  start = unicode.truncate(text, columns / 4, "")
  end = unicode.truncate_start(text, columns - columns / 4)
  ui.label(start + end, style: theme.warning)
}

// For a page that has room for it.
pub fn show(notice: Notice?, columns: Size) {
  for line in lines_of(notice) { show_line(line, columns) }
}

pub type Row = upper | lower

// For a page with no row to spare. This draws two of the page's rows, or the notice in their place.
// A notice of one line takes the row that gives way, and one of two lines takes both.
pub fn show_over(notice: Notice?, columns: Size, gives_way: Row, upper: fn(), lower: fn()) {
  lines = lines_of(notice)
  if lines.is_empty() or (lines.size == 1 and gives_way is :lower) { upper() }
  for line in lines { show_line(line, columns) }
  if lines.is_empty() or (lines.size == 1 and gives_way is :upper) { lower() }
}

// The timers' clock is behind for keys that were typed during a long trial, so a single timer would
// be over at once. The second one here starts when that clock has caught up.
pub fn has_been_read(notice: Notice) -> Bool {
  var is_over = false
  ui.with_state(
    "notice",
    wording(notice),
    false,
    bytes.try_decode<Bool>,
    bytes.encode_to<Bool>,
    (edit is_drawn) => {
      if not is_drawn and ui.after("drawn", drawing_time) { is_drawn = true }
      is_over = is_drawn and ui.after("read", notice_time - drawing_time)
    },
  )

  is_over
}
