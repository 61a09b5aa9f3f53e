// Totals by period, such as by hour or by month, cut at the borders between the periods.
part of gauge

// The time between two neighboring borders, and the totals of what's covered in it.
pub data Period { start: Moment, end: Moment, totals: Totals }

// The second case holds the first two neighbors that don't increase.
pub type BordersError = too_few | not_increasing(Moment, Moment)

BordersError is Shown {
  fn text(self) -> Text {
    match self {
      :too_few => "a report needs at least two borders"
      :not_increasing(a, b) => "the border at {b} isn't after the one before it, at {a}"
    }
  }
}

// The second case holds the start that was asked for, and then the end.
pub type RangeError = not_a_border(Moment) | end_not_after_start(Moment, Moment)

RangeError is Shown {
  fn text(self) -> Text {
    match self {
      :not_a_border(at) => "{at} isn't one of the report's borders"
      :end_not_after_start(start, end) => "the end, {end}, isn't after the start, {start}"
    }
  }
}

// An overlap holds the span of the receiver's samples, and then that of the other's.
pub type ReportJoinError = different_settings | different_borders | overlap(Span, Span)

ReportJoinError is Shown {
  fn text(self) -> Text {
    match self {
      :different_settings => "the reports were made with different settings"
      :different_borders => "the reports were made with different borders"
      :overlap(a, b) => "{JoinError.overlap(a, b)}"
    }
  }
}

// A series of samples, reduced to its summary and the totals of each period.
pub type Report {
  // The plain summary of all the samples, including any that are outside the borders.
  pub readonly summary: Summary,
  pub readonly borders: List<Moment>,
  // Item i is for the period from border i to border i + 1.
  totals: List<Totals>,
}

pub Report is Equal

pub fn Report.new(settings: Settings, take borders: List<Moment>) -> Report fails BordersError {
  check_borders(borders)
  totals = List.filled(borders.size - 1, Totals.zero())
  Report { summary: Summary.new(settings), borders, totals }
}

fn check_borders(borders: [Moment]) fails BordersError {
  if borders.size < 2 { fail :too_few }
  for i in 1..borders.size {
    if borders[i - 1] >= borders[i] { fail :not_increasing(borders[i - 1], borders[i]) }
  }
}

// Records a level as Summary.add does. It may be before the first border or after the last.
pub fn Report.add(edit self, at: Moment, level: F64) fails OutOfOrder | NotFinite {
  exact = fixed.from_float(level) else fail NotFinite { at }
  @add_sample(Sample { at, level: exact })
}

// The same as add, for an Int. It's exact even where an F64 couldn't hold the number.
pub fn Report.add_int(edit self, at: Moment, level: Int) fails OutOfOrder {
  @add_sample(Sample { at, level: fixed.from_int(level) })
}

fn Report.add_sample(edit self, sample: Sample) fails OutOfOrder {
  previous = @summary.ends.map(ends => ends.last)
  @summary.add_sample(sample)
  if previous is some(last) { @summary.rules.share(edit @totals, @borders, last, sample) }
}

// Returns every period in order, even those in which nothing is covered.
pub fn Report.periods(self) -> List<Period> {
  List.filled_by(@totals.size, i => {
    Period { start: @borders[i], end: @borders[i + 1], totals: @totals[i] }
  })
}

// Returns the totals from one border to a later one, such as a day's from its hours.
pub fn Report.totals_between(self, start: Moment, end: Moment) -> Totals fails RangeError {
  first = @position_of(start)
  last = @position_of(end)
  if last <= first { fail :end_not_after_start(start, end) }
  Totals.sum_of(@totals[first..last])
}

// Returns the periods with the last level held until `now`, as Summary.totals_until holds it.
pub fn Report.periods_until(self, now: Moment) -> List<Period> fails OutOfOrder {
  var periods = @periods()
  for edit period in periods {
    period.totals = period.totals.plus(@summary.held_within(now, period.start, period.end))
  }

  periods
}

// Returns the totals from one border to a later one, with the last level held until `now`.
pub fn Report.totals_between_until(self, start: Moment, end: Moment, now: Moment) -> Totals
    fails RangeError | OutOfOrder {
  recorded = @totals_between(start, end)
  recorded.plus(@summary.held_within(now, start, end))
}

// Returns what holding the last level until `now` adds to the time from start to end.
fn Summary.held_within(self, now: Moment, start: Moment, end: Moment) -> Totals fails OutOfOrder {
  ends = @ends else return Totals.zero()
  if now < ends.last.at { fail OutOfOrder { at: now, latest: ends.last.at } }
  @rules.totals_within(ends.last, Sample { ..ends.last, at: now }, start, end)
}

fn Report.position_of(self, border: Moment) -> Int fails RangeError {
  position = @borders.partition_point(other => other < border)
  if @borders.get(position) != border { fail :not_a_border(border) }
  position
}

// Returns the report that one pass over the samples of both would have made, as Summary.join does.
// The stretch between the two is shared among the periods that it crosses.
pub fn Report.join(self, other: Report) -> Report fails ReportJoinError {
  if @summary.rules != other.summary.rules { fail :different_settings }
  if @borders != other.borders { fail :different_borders }
  summary = @summary.join(other.summary) catch e {
    :overlap(ours, theirs) = e else never
    fail :overlap(ours, theirs)
  }

  ours = @summary.ends else return other
  theirs = other.summary.ends else return self
  (earlier, later) = if ours.last.at <= theirs.first.at { (ours, theirs) } else { (theirs, ours) }

  var totals = List.filled_by(@totals.size, i => @totals[i].plus(other.totals[i]))
  summary.rules.share(edit totals, @borders, earlier.last, later.first)
  Report { summary, borders: @borders, totals }
}

// Adds the gap between two consecutive samples to the periods that it touches, and visits no
// others.
fn Rules.share(self, edit totals: [Totals], borders: [Moment], from: Sample, to: Sample) {
  first = borders[1..].partition_point(end => end <= from.at)
  for i in first..totals.size {
    if borders[i] >= to.at { break }
    totals[i] = totals[i].plus(@totals_within(from, to, borders[i], borders[i + 1]))
  }
}

// Returns the totals of as much of the gap between two samples as lies from start to end.
fn Rules.totals_within(self, from: Sample, to: Sample, start: Moment, end: Moment) -> Totals {
  require from.at <= to.at, start <= end

  segment = @segment_between(from, to) else return Totals.zero()
  first_cut = (start - from.at).clamp(0s, segment.length)
  last_cut = (end - from.at).clamp(0s, segment.length)
  Totals.of_piece(segment, first_cut, last_cut, @baseline)
}
