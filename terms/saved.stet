// The terms that the claims in saved.stet are written in.
part of gauge

spec fn SavedSummary.saved_totals(self) -> SavedTotals {
  SavedTotals {
    covered_us: @covered_us,
    doubled_area: @doubled_area,
    doubled_area_above: @doubled_area_above,
  }
}

spec fn SavedSummary.describes(self, summary: Summary) -> Bool {
  @shape == summary.rules.shape
    and @max_silence_us == summary.rules.max_silence.map(limit => limit.micros())
    and fixed.units_of(@baseline) == summary.rules.baseline.value()
    and @saved_totals().describes(summary.totals)
    and if summary.ends is some(ends) {
      @first is some(first)
        and first.describes(ends.first)
        and @last is some(last)
        and last.describes(ends.last)
    } else {
      @first is none and @last is none
    }
}

spec fn SavedSample.describes(self, sample: Sample) -> Bool {
  @at_us == sample.at.micros() and spells(@level, sample.level)
}

spec fn SavedTotals.describes(self, totals: Totals) -> Bool {
  @covered_us == totals.covered.micros()
    and spells(@doubled_area, totals.doubled_area)
    and spells(@doubled_area_above, totals.doubled_area_above)
}

spec fn spells(text: Str, number: Integer) -> Bool {
  fixed.from_text(text) is some(written) and written.value() == number.value()
}
