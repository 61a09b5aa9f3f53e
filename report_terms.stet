// The claims about a report are written in terms of these definitions, which are never compiled.
part of gauge

spec fn are_borders(borders: [Moment]) -> Bool {
  borders.size >= 2 and every j in 0..borders.size {
    every i in 0..j { borders[i] < borders[j] }
  }
}

// Whether the periods between these borders could have these totals, and the time outside them
// could have the rest.
spec fn Summary.is_cut_into(self, totals: [Totals], borders: [Moment]) -> Bool {
  totals.size == borders.size - 1
    and @allows_outside(@amounts_beyond(totals), borders[0], borders[totals.size])
    and every i, period in totals { @allows(period.amounts(), borders[i], borders[i + 1]) }
}

// What a summary has that none of these periods does.
spec fn Summary.amounts_beyond(self, totals: [Totals]) -> Amounts {
  @totals.amounts().minus(amounts_in(totals, 0, totals.size))
}

// Whether the time from start to end could have these amounts, given the samples' span.
spec fn Summary.allows(self, amounts: Amounts, start: Moment, end: Moment) -> Bool {
  amounts.is_possible(@rules.baseline.value())
    and amounts.time
      <= if @ends is some(ends) { overlap(start, end, ends.first.at, ends.last.at) } else { 0 }
}

// The same, for all the time before start and after end.
spec fn Summary.allows_outside(self, amounts: Amounts, start: Moment, end: Moment) -> Bool {
  amounts.is_possible(@rules.baseline.value())
    and amounts.time
      <= if @ends is some(ends) {
        (ends.last.at - ends.first.at).micros() - overlap(start, end, ends.first.at, ends.last.at)
      } else {
        0
      }
}

spec fn overlap(start: Moment, end: Moment, from: Moment, to: Moment) -> Int {
  max(min(end.micros(), to.micros()) - max(start.micros(), from.micros()), 0)
}

internal spec fn Summary.is_enclosed(self, start: Moment, end: Moment) -> Bool {
  if @ends is some(ends) { start <= ends.first.at and ends.last.at <= end } else { true }
}

// The part of the gap between two samples that lies from start to end.
spec fn Rules.share_of(self, from: Sample, to: Sample, start: Moment, end: Moment) -> Amounts {
  opaque

  claim if from.at <= to.at and start <= end {
    0 <= result.time <= overlap(start, end, from.at, to.at)
      and (result == Amounts.zero() or (from.at < end and start < to.at))
  }

  // Too long a gap has no share anywhere. Any other has that of its line, cut where it stands.
  claim if from.at <= to.at and start <= end {
    if @max_silence is some(limit) and to.at - from.at > limit {
      result == Amounts.zero()
    } else {
      @line_between(from, to)
        .is_accurate(result, cut_at(start, from, to), cut_at(end, from, to), @baseline.value())
    }
  } by {
    @line_between(from, to)
      .piece_is_accurate(cut_at(start, from, to), cut_at(end, from, to), @baseline.value())
  }

  line = @line_between(from, to)
  if @max_silence is some(limit) and line.length > limit.micros() { return Amounts.zero() }
  line.piece(cut_at(start, from, to), cut_at(end, from, to), @baseline.value())
}

spec fn Rules.all_of(self, from: Sample, to: Sample) -> Amounts {
  @share_of(from, to, from.at, to.at)
}

spec fn Rules.line_between(self, from: Sample, to: Sample) -> Line {
  end = if @shape == :held { from.level } else { to.level }
  Line { from: from.level.value(), to: end.value(), length: to.at.micros() - from.at.micros() }
}

// How much of the gap between two samples is before this time.
spec fn cut_at(at: Moment, from: Sample, to: Sample) -> Int {
  max(min(at.micros(), to.at.micros()) - from.at.micros(), 0)
}

// What a next sample would add to the time from start to end.
spec fn Summary.next_share(self, next: Sample?, start: Moment, end: Moment) -> Amounts {
  ends = @ends else return Amounts.zero()
  sample = next else return Amounts.zero()
  @rules.share_of(ends.last, sample, start, end)
}

// What the last level would add to the time from start to end, if it were reported again now.
spec fn Summary.held_share(self, now: Moment, start: Moment, end: Moment) -> Amounts {
  @next_share(@ends.map(ends => Sample { at: now, level: ends.last.level }), start, end)
}

spec fn Summary.first_sample(self) -> Sample? { @ends.map(ends => ends.first) }

// Whether this is the report `before`, with one more sample.
spec fn Report.continues(self, before: Report, at: Moment, level: Integer) -> Bool {
  @borders == before.borders
    and @summary.continues(before.summary, at, level)
    and before.grows_into(@totals, Sample { at, level })
}

// The same, for a level that's this many units.
internal spec fn Report.follows(self, before: Report, at: Moment, units: Int) -> Bool {
  @summary.ends is some(ends)
    and ends.last.level.value() == units
    and @continues(before, at, ends.last.level)
}

spec fn Report.grows_into(self, totals: [Totals], sample: Sample) -> Bool {
  totals.size == @totals.size and every i, period in totals {
    period.amounts()
      == @totals[i].amounts().plus(@summary.next_share(sample, @borders[i], @borders[i + 1]))
  }
}

// Whether this reports on the samples of head, followed by those of tail.
internal spec fn Report.is_sequence_of(self, head: Report, tail: Report) -> Bool {
  @borders == head.borders
    and @borders == tail.borders
    and @summary.is_sequence_of(head.summary, tail.summary)
    and head.joins_into(@totals, tail)
}

spec fn Report.joins_into(self, totals: [Totals], tail: Report) -> Bool {
  totals.size == @totals.size and totals.size == tail.totals.size and every i, period in totals {
    between = @summary.next_share(tail.summary.first_sample(), @borders[i], @borders[i + 1])
    period.amounts() == @totals[i].amounts().plus(between).plus(tail.totals[i].amounts())
  }
}

// Whether these borders strictly increase from the report's last one.
spec fn Report.can_be_followed_by(self, further: [Moment]) -> Bool {
  every j, border in further {
    @borders[@totals.size] < border and every i in 0..j { further[i] < border }
  }
}

// Whether the report can tell what its samples gave each of the periods up to these borders.
internal spec fn Report.can_fill(self, further: [Moment]) -> Bool {
  @leaves_empty(further) or any i in 0..further.size { @holds_outside(further, i) }
}

// Whether the samples so far are known to have left the periods up to these borders empty.
spec fn Report.leaves_empty(self, further: [Moment]) -> Bool {
  ends = @summary.ends else return true
  end = further.last() else return true
  @outside.is_zero() or overlap(@borders[@totals.size], end, ends.first.at, ends.last.at) == 0
}

// Whether the period up to one further border has all of the span that's outside the old periods.
spec fn Report.holds_outside(self, further: [Moment], position: Int) -> Bool {
  ends = @summary.ends else return false
  0 <= position < further.size
    and @borders[0] <= ends.first.at
    and (position == 0 or further[position - 1] <= ends.first.at)
    and ends.last.at <= further[position]
}

// Whether this has the summary and the periods of `before`, and then these further borders.
internal spec fn Report.extends(self, before: Report, further: [Moment]) -> Bool {
  @summary == before.summary
    and @borders == before.borders + further
    and every i, period in before.totals { @totals[i] == period }
}

// Whether these periods run from each border to the next.
spec fn Report.is_listed_in(self, periods: [Period]) -> Bool {
  periods.size == @borders.size - 1 and every i, period in periods {
    period.start == @borders[i] and period.end == @borders[i + 1]
  }
}

internal spec fn Report.is_range(self, start: Moment, end: Moment) -> Bool {
  @borders.has(start) and @borders.has(end) and start < end
}

// The sum of the periods between two borders.
internal spec fn Report.amounts_between(self, start: Moment, end: Moment) -> Amounts {
  amounts_in(@totals, @borders.find(start) else 0, @borders.find(end) else 0)
}

// Whether two reports have the same settings, the same last sample, and the same totals in a range.
internal spec fn Report.agrees_with(self, other: Report, start: Moment, end: Moment) -> Bool {
  @is_range(start, end)
    and other.is_range(start, end)
    and @summary.rules == other.summary.rules
    and @summary.ends == other.summary.ends
    and @amounts_between(start, end) == other.amounts_between(start, end)
}

// Whether the latest level, and the mean of each period, are between these numbers of units.
internal spec fn Report.is_between(self, low: Int, high: Int) -> Bool {
  (if @summary.ends is some(ends) { low <= ends.last.level.value() <= high } else { true })
    and every period in @totals { period.amounts().is_between(low, high) }
}
