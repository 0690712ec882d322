// Reading the yearly reports.
part of app

// Opens the last whole year's report, or the first year's so far.
pub fn App.open_report(edit self) { @mode = :reading(max(@county.years.size - 2, 0)) }

pub fn App.finish_year(edit self) {
  @county.advance_to(@county.years.size * clock.year)
  @open_report()
}

pub fn App.turn_page(edit self, year: Size, steps: Int) {
  if 0 <= year + steps < @county.years.size { @mode = :reading(year + steps) }
}
