// Why a stored report reads back.
part of gauge

// None of the reader's checks refuses a real report, and nothing is lost on the way.
internal proof fn Report.reads_back(self) {
  claim Report.from_stand_in(@stand_in()) == self

  saved = @stand_in()
  baseline = @summary.rules.baseline
  @summary.reads_back()
  prove read_borders(saved.borders_us) == @borders
  prove every i, period in saved.periods {
    if period.totals(baseline) returns found { found == @period_totals[i] }
  } by {
    period.reads_back(@period_totals[i], baseline)
  }

  prove read_periods(saved.periods, baseline) is not none
  if read_periods(saved.periods, baseline) is some(period_totals) {
    prove every i, period in period_totals { period == @period_totals[i] } by {
      prove saved.periods[i].totals(baseline) == period
    }

    prove period_totals == @period_totals
  }

  if saved.overrun is some(written) and @overrun is :known(overrun) {
    written.reads_back(overrun, baseline)
  }

  prove Report.from_stand_in(saved) is not none
  found = Report.from_stand_in(saved) else return
  prove found.summary == @summary
  prove found.period_totals == @period_totals
  prove found.borders == @borders
  prove @summary.amounts_outside(@period_totals)
    == found.summary.amounts_outside(found.period_totals)
  prove (found.overrun is :unknown) == (@overrun is :unknown)
  if saved.overrun is none {
    @one_side_has_nothing()
    found.one_side_has_nothing()
  }

  prove found.overrun.amounts() == @overrun.amounts()
  if found.overrun is :known(theirs) and @overrun is :known(ours) { theirs.equals_by_amounts(ours) }
}

// Without samples on both sides of the borders, the overrun is all that's outside them, or nothing.
proof fn Report.one_side_has_nothing(self) {
  spec end = @borders[@period_totals.size]

  claim if @overrun is :known(_) and not @summary.straddles(@borders[0], end) {
    @overrun.amounts()
      == if @summary.ends_after(end) {
        @summary.amounts_outside(@period_totals)
      } else {
        Amounts.zero()
      }
  }

  // A side with no time has no area either, whether it's the one before the borders
  if @amounts_before().time == 0 {
    @amounts_before().no_time_is_nothing(@summary.rules.baseline.value())
  }

  // or the one after them.
  if @overrun.amounts().time == 0 {
    @overrun.amounts().no_time_is_nothing(@summary.rules.baseline.value())
  }
}
