// The terms that the claims in totals.stet are written in.
part of totals

// Totals in a proof's own numbers, which have no limits. The areas are doubled, as they are there.
internal spec data Amounts { time: Int, area: Int, above: Int }

internal spec fn Amounts.zero() -> Amounts { Amounts { time: 0, area: 0, above: 0 } }

internal spec fn Amounts.plus(self, other: Amounts) -> Amounts {
  Amounts { time: @time + other.time, area: @area + other.area, above: @above + other.above }
}

internal spec fn Amounts.minus(self, other: Amounts) -> Amounts {
  Amounts { time: @time - other.time, area: @area - other.area, above: @above - other.above }
}

// Whether the mean level is between these two.
internal spec fn Amounts.is_between(self, low: Int, high: Int) -> Bool {
  2 * low * @time <= @area <= 2 * high * @time
}

// Whether finite levels could give these. Every set of totals keeps to these limits.
internal spec fn Amounts.is_possible(self, baseline: Int) -> Bool {
  opaque

  claim if result { @time >= 0 and @above >= 0 }
  claim if result and fixed.is_in_range(baseline) { fixed.is_quotient_in_range(@above, 4 * @time) }

  // There's least above the baseline if the level is steady, and most if it's only ever the highest
  // F64 or the lowest.
  largest = fixed.largest()
  @time >= 0
    and @is_between(-largest, largest)
    and @above >= max(@area - 2 * baseline * @time, 0)
    and 2 * largest * @above <= (largest - baseline) * (@area + 2 * largest * @time)
}

// Whether these are all above the baseline, or all below it, or have a triangle's worth each side.
internal spec fn Amounts.is_bounded(self, low: Int, high: Int, baseline: Int) -> Bool {
  below = @above - (@area - 2 * baseline * @time)
  @is_between(low, high)
    and @above >= 0
    and below >= 0
    and (@above == 0
      or below == 0
      or (@above <= (high - baseline) * @time and below <= (baseline - low) * @time))
}

internal spec fn Totals.amounts(self) -> Amounts {
  Amounts {
    time: @covered.micros(),
    area: @doubled_area.value(),
    above: @doubled_area_above.value(),
  }
}

internal spec fn Totals.is_zero(self) -> Bool { @amounts() == Amounts.zero() }

internal spec fn amounts_in(parts: [Totals], first: Int, last: Int) -> Amounts {
  decreases last - first

  if not 0 <= first < last <= parts.size { return Amounts.zero() }
  amounts_in(parts, first, last - 1).plus(parts[last - 1].amounts())
}
