// Totals by period, such as by hour or by month, cut at the borders between the periods.
part of gauge

// The time between two neighboring borders, and the totals of what's covered in it.
pub data Period { start: Moment, end: Moment, totals: Totals }

// The second case holds the first two neighbors that don't increase.
pub type BordersError = too_few | not_increasing(Moment, Moment)

BordersError is Shown {
  fn text(self) -> Text {
    match self {
      :too_few => "a report needs at least two borders"
      :not_increasing(a, b) => "the border at {b} isn't after the one before it, at {a}"
    }
  }
}

// The second case holds the start that was asked for, and then the end.
pub type RangeError = not_a_border(Moment) | end_not_after_start(Moment, Moment)

RangeError is Shown {
  fn text(self) -> Text {
    match self {
      :not_a_border(at) => "{at} isn't one of the report's borders"
      :end_not_after_start(start, end) => "the end, {end}, isn't after the start, {start}"
    }
  }
}

// An overlap holds the span of the receiver's samples, and then that of the other's.
pub type ReportJoinError = different_settings | different_borders | overlap(Span, Span)

ReportJoinError is Shown {
  fn text(self) -> Text {
    match self {
      :different_settings => "the reports were made with different settings"
      :different_borders => "the reports were made with different borders"
      :overlap(a, b) => "{JoinError.overlap(a, b)}"
    }
  }
}

// The totals after a report's last border, which extending moves into a new period. They're only
// unknown if an earlier version stored the report, or one that it was joined with, without them.
type Overrun = known(Totals) | unknown

fn Overrun.plus(self, other: Overrun) -> Overrun {
  if self is :known(a) and other is :known(b) { :known(a.plus(b)) } else { :unknown }
}

// A series of samples, reduced to its summary and the totals of each period.
pub type Report {
  // The plain summary of all the samples, including any that are outside the borders.
  pub readonly summary: Summary,
  pub readonly borders: List<Moment>,
  // Item i is for the period from border i to border i + 1.
  period_totals: List<Totals>,
  overrun: Overrun,
}
  claim are_borders(@borders) and @summary.is_cut_into(@period_totals, @borders)
  claim @summary.allows_overrun(
    @overrun,
    @summary.amounts_outside(@period_totals),
    @borders[0],
    @borders[@period_totals.size],
  )

pub Report is Equal

pub fn Report.new(settings: Settings, take borders: List<Moment>) -> Report fails BordersError {
  claim terminates
  claim succeeds == are_borders(old borders)
  claim if succeeds {
    result.borders == old borders and result.summary == Summary.new(settings)
  }

  claim if succeeds {
    result.overrun is :known(_) and every period in result.period_totals { period.is_zero() }
  }

  check_borders(borders)
  summary = Summary.new(settings)
  period_totals = List.filled(borders.size - 1, Totals.zero())
  proof summary.empty_is_cut(period_totals, borders)
  Report { summary, borders, period_totals, overrun: :known(Totals.zero()) }
}

fn check_borders(borders: [Moment]) fails BordersError {
  claim succeeds == are_borders(borders)

  if borders.size < 2 { fail :too_few }
  for i in 1..borders.size {
    if borders[i - 1] >= borders[i] { fail :not_increasing(borders[i - 1], borders[i]) }
  }
}

// Records a level as Summary.add does. It may be before the first border or after the last.
pub fn Report.add(edit self, at: Moment, level: F64) fails OutOfOrder | NotFinite {
  claim terminates
  claim fails == (not level.is_finite() or (old self).summary.ends_after(at))
  claim if not level.is_finite() { fails NotFinite(refusal) and refusal.at == at }
  claim if level.is_finite() and fails {
    fails OutOfOrder(refusal) and @summary.explains(refusal, at)
  }

  claim if fails { self == old self }
  claim if succeeds and fixed.from_float(level) is some(units) { @continues(old self, at, units) }

  exact = fixed.from_float(level) else fail NotFinite { at }
  @add_sample(Sample { at, level: exact })
}

// The same as add, for an Int. It's exact even where an F64 couldn't hold the number.
pub fn Report.add_int(edit self, at: Moment, level: Int) fails OutOfOrder {
  claim terminates
  claim fails == (old self).summary.ends_after(at)
  claim if fails OutOfOrder(refusal) { @summary.explains(refusal, at) }
  claim if fails { self == old self } else { @continues(old self, at, fixed.from_int(level)) }

  @add_sample(Sample { at, level: fixed.from_int(level) })
}

fn Report.add_sample(edit self, sample: Sample) fails OutOfOrder {
  proved require fixed.is_in_range(sample.level.value())

  claim fails == (old self).summary.ends_after(sample.at)
  claim if fails OutOfOrder(refusal) { @summary.explains(refusal, sample.at) }
  claim if fails { self == old self } else { @continues(old self, sample.at, sample.level) }

  @summary.check_order(sample.at)
  gain = @summary.gain_from(sample)
  @summary.share_gain(gain, sample, @borders, edit @period_totals, edit @overrun)
  @summary.advance(sample, gain)
  proof @summary.stays_cut(@period_totals, @overrun, old self, sample)
}

// Returns every period in order, even those in which nothing is covered.
pub fn Report.periods(self) -> List<Period> {
  claim terminates
  claim @is_listed_in(result) and every i, period in result { period.totals == @period_totals[i] }

  List.filled_by(@period_totals.size, i => {
    Period { start: @borders[i], end: @borders[i + 1], totals: @period_totals[i] }
  })
}

// Returns the totals from one border to a later one, such as a day's from its hours.
pub fn Report.totals_between(self, start: Moment, end: Moment) -> Totals fails RangeError {
  claim terminates
  claim succeeds == @is_range(start, end)
  claim if succeeds { result.amounts() == @amounts_between(start, end) }

  first = @position_of(start)
  last = @position_of(end)
  if last <= first { fail :end_not_after_start(start, end) }
  Totals.sum_of(@period_totals, first, last)
}

// Returns the periods with the last level held until `now`, as Summary.totals_until holds it.
pub fn Report.periods_until(self, now: Moment) -> List<Period> fails OutOfOrder {
  claim terminates
  claim fails == @summary.ends_after(now)
  claim if fails OutOfOrder(refusal) { @summary.explains(refusal, now) }
  claim if succeeds {
    @is_listed_in(result) and every i, period in result {
      period.totals.amounts()
        == @period_totals[i].amounts().plus(@summary.held_share(now, @borders[i], @borders[i + 1]))
    }
  }

  held = @summary.held_sample(now) else return @periods()
  var periods = @periods()
  for edit period in periods {
    period.totals = period.totals.plus(@summary.gain_within(held, period.start, period.end))
  }

  periods
}

// Returns the totals from one border to a later one, with the last level held until `now`.
pub fn Report.totals_between_until(self, start: Moment, end: Moment, now: Moment) -> Totals
    fails RangeError | OutOfOrder {
  claim terminates
  claim succeeds == (@is_range(start, end) and not @summary.ends_after(now))
  claim if fails OutOfOrder(refusal) { @is_range(start, end) and @summary.explains(refusal, now) }
  claim if succeeds {
    result.amounts() == @amounts_between(start, end).plus(@summary.held_share(now, start, end))
  }

  recorded = @totals_between(start, end)
  held = @summary.held_sample(now) else return recorded
  proof @range_is_within_summary(start, end)
  recorded.plus(@summary.gain_within(held, start, end))
}

fn Report.position_of(self, border: Moment) -> Int fails RangeError {
  claim succeeds == @borders.has(border)
  claim if succeeds { @borders.find(border) == result }

  position = @borders.partition_point(other => other < border)
  if @borders.get(position) != border { fail :not_a_border(border) }
  position
}

// Returns the report that one pass over the samples of both would have made, as Summary.join does.
// The stretch between the two is shared among the periods that it crosses.
pub fn Report.join(self, other: Report) -> Report fails ReportJoinError {
  spec same_settings = @summary.has_same_settings(other.summary)

  claim terminates
  claim fails
    == (not same_settings or @borders != other.borders or @summary.overlaps(other.summary))
  claim (fails :different_settings) == not same_settings
  claim (fails :different_borders) == (same_settings and @borders != other.borders)
  claim if fails :overlap(first, second) {
    @summary.span() == first and other.summary.span() == second
  }

  claim if succeeds {
    if @summary.precedes(other.summary) {
      result.is_sequence_of(self, other)
    } else {
      result.is_sequence_of(other, self)
    }
  }

  if @summary.rules != other.summary.rules { fail :different_settings }
  if @borders != other.borders { fail :different_borders }
  is_first = @summary.goes_before(other.summary) catch e {
    :overlap(ours, theirs) = e else never
    fail :overlap(ours, theirs)
  }

  if is_first { @followed_by(other) } else { other.followed_by(self) }
}

// Returns the report of this one's samples and then those of a later one.
fn Report.followed_by(self, later: Report) -> Report {
  proved require @borders == later.borders
  proved require @summary.has_same_settings(later.summary), @summary.precedes(later.summary)

  claim result.is_sequence_of(self, later)

  theirs = later.summary.ends else {
    proof @empty_tail_adds_nothing(later)
    return self
  }

  var period_totals =
    List.filled_by(@period_totals.size, i => @period_totals[i].plus(later.period_totals[i]))
  var overrun = @overrun.plus(later.overrun)
  gain = @summary.gain_from(theirs.first)
  @summary.share_gain(gain, theirs.first, @borders, edit period_totals, edit overrun)
  summary = @summary.followed_by(later.summary, gain)
  proof summary.join_is_cut(period_totals, overrun, self, later)
  Report { summary, borders: @borders, period_totals, overrun }
}

// Shares what a next sample would add among the periods and the overrun. It visits only those that
// the gap touches, and an unknown overrun stays unknown.
fn Summary.share_gain(
  self,
  gain: Totals,
  next: Sample,
  borders: [Moment],
  edit period_totals: [Totals],
  edit overrun: Overrun,
) {
  proved require not @ends_after(next.at), @would_gain(gain, next)
  proved require are_borders(borders), period_totals.size == borders.size - 1

  // A sum of Durations would be clamped beyond this.
  proved require every period in period_totals {
    0 <= period.covered.micros() <= (1 << 60) - gain.covered.micros()
  }

  proved require 0 <= overrun.amounts().time <= (1 << 60) - gain.covered.micros()

  claim period_totals.size == borders.size - 1
  claim every i, period in period_totals {
    period.amounts()
      == (old period_totals)[i].amounts().plus(@next_share(next, borders[i], borders[i + 1]))
  }

  claim (old overrun).grows_into(overrun, @share_after(next, borders[period_totals.size]))

  ends = @ends else return
  first = borders[1..].partition_point(end => end <= ends.last.at)
  for i in first..period_totals.size {
    if borders[i] >= next.at { break }
    @add_share(edit period_totals[i], gain, next, borders[i], borders[i + 1])
  }

  last_border = borders[period_totals.size]
  if last_border < next.at and edit overrun is :known(after) {
    @add_share(edit after, gain, next, last_border, next.at)
  }
}

// Adds as much of that gain as lies from start to end, which is all of it unless they cut the gap.
fn Summary.add_share(
  self,
  edit totals: Totals,
  gain: Totals,
  next: Sample,
  start: Moment,
  end: Moment,
) {
  proved require not @ends_after(next.at), @would_gain(gain, next), start <= end
  proved require 0 <= totals.covered.micros() <= (1 << 60) - gain.covered.micros()

  claim totals.amounts() == (old totals).amounts().plus(@next_share(next, start, end))

  ends = @ends else return
  totals = if start <= ends.last.at and next.at <= end {
    totals.plus(gain)
  } else {
    totals.plus(@gain_within(next, start, end))
  }
}

// Returns what a next sample would add to the time from start to end.
fn Summary.gain_within(self, next: Sample, start: Moment, end: Moment) -> Totals {
  proved require not @ends_after(next.at), start <= end

  claim result.amounts() == @next_share(next, start, end)

  ends = @ends else return Totals.zero()
  segment = @rules.segment_between(ends.last, next) else return Totals.zero()
  first_cut = (start - ends.last.at).clamp(0s, segment.length)
  last_cut = (end - ends.last.at).clamp(0s, segment.length)
  Totals.of_piece(segment, first_cut, last_cut, @rules.baseline)
}
