// Why a stored summary, and any stored totals, read back.
part of gauge

// None of the reader's checks refuses a real summary, and nothing is lost on the way.
internal proof fn Summary.reads_back(self) {
  claim Summary.from_stand_in(@stand_in()) == self

  saved = @stand_in()
  prove saved.settings() == @settings()
  Summary.new(@settings()).rules.baseline.equals_by_value(@rules.baseline)
  saved.saved_totals().reads_back(@totals, @rules.baseline)
  if @ends is none { @totals.equals_by_amounts(Totals.zero()) }
}

proof fn SavedTotals.reads_back(self, totals: Totals, baseline: Integer) {
  require fixed.is_in_range(baseline.value()), totals.amounts().is_possible(baseline.value())
  require SavedTotals.of(totals) returns _, SavedTotals.of(totals) == self

  claim if @totals(baseline) returns found { found == totals }

  // Neither area has more digits than the reader takes.
  prove fixed.is_quotient_in_range(totals.doubled_area.value(), 1 << 62)
  prove fixed.is_quotient_in_range(totals.doubled_area_above.value(), 1 << 62)
}
