// How a summary and any totals are written as JSON or bytes, to be joined later or elsewhere.
//
// Levels and areas are exact text, since many readers of JSON would round them as numbers.
part of gauge

pub data SavedSummary is Json, Bytes {
  shape: Shape,
  max_silence_us: Int?,
  baseline: Baseline,
  first: SavedSample?,
  last: SavedSample?,
  // The fields of a SavedTotals. Stored summaries have them here, and not in a record of their own.
  covered_us: Int,
  doubled_area: Text,
  doubled_area_above: Text,
}

pub data SavedSample { at_us: Int, level: Text }

pub data SavedTotals { covered_us: Int, doubled_area: Text, doubled_area_above: Text }

pub Summary is StandIn {
  fn stand_in(self) -> SavedSummary {
    claim terminates

    settings = @settings()
    SavedTotals { covered_us, doubled_area, doubled_area_above } = SavedTotals.of(@totals)
    SavedSummary {
      shape: settings.shape,
      max_silence_us: settings.max_silence.map(limit => limit.micros()),
      baseline: settings.baseline,
      first: @ends.map(ends => ends.first.saved()),
      last: @ends.map(ends => ends.last.saved()),
      covered_us,
      doubled_area,
      doubled_area_above,
    }
  }

  rejection = "isn't a valid gauge summary"

  fn from_stand_in(take saved: SavedSummary) -> Summary? {
    claim terminates

    // A damaged record may be refused, but no part of it is dropped or replaced by a default.
    claim if result is some(summary) { (old saved).describes(summary) }

    empty = Summary.new(try saved.settings())
    written = SavedTotals {
      covered_us: saved.covered_us,
      doubled_area: take saved.doubled_area,
      doubled_area_above: take saved.doubled_area_above,
    }

    totals = try written.totals(empty.rules.baseline)
    if saved.first is none and saved.last is none and totals.covered == 0s { return empty }

    first = try (try saved.first).sample()
    last = try (try saved.last).sample()
    if not empty.rules.can_cover(totals.covered, last.at - first.at) { return none }
    Summary { ..empty, ends: Ends { first, last }, totals }
  }
}

// Whether some series with this span has this much of it covered.
fn Rules.can_cover(self, covered: Duration, span: Duration) -> Bool {
  limit = @max_silence else return covered == span
  if limit == 0s and covered > 0s { return false }

  // Whatever isn't covered is made of gaps that were too long, so it's at least one of those.
  covered == span or span - covered > limit
}

fn SavedSummary.settings(self) -> Settings? {
  settings = Settings { shape: @shape, baseline: @baseline }
  micros = @max_silence_us else return settings
  Settings { ..settings, max_silence: try Silence.of(try Duration.checked_from_micros(micros)) }
}

fn Sample.saved(self) -> SavedSample {
  SavedSample { at_us: @at.micros(), level: fixed.to_text(@level) }
}

fn SavedSample.sample(self) -> Sample? {
  level = try fixed.from_text(@level)
  if not fixed.fits(level) { return none }
  Sample { at: try Moment.checked_from_micros(@at_us), level }
}

fn SavedTotals.of(totals: Totals) -> SavedTotals {
  SavedTotals {
    covered_us: totals.covered.micros(),
    doubled_area: fixed.to_text(totals.doubled_area),
    doubled_area_above: fixed.to_text(totals.doubled_area_above),
  }
}

fn SavedTotals.totals(self, baseline: Integer) -> Totals? {
  proved require fixed.is_in_range(baseline.value())

  claim if result is some(totals) {
    @describes(totals) and totals.amounts().is_possible(baseline.value())
  }

  Totals.checked(
    try Duration.checked_from_micros(@covered_us),
    try fixed.from_text(@doubled_area),
    try fixed.from_text(@doubled_area_above),
    baseline,
  )
}
