// Laws about several calls. This file is only here for its proofs, and users can't import it.
import ./fixed
import ./gauge { Report, Settings, Summary, TimeUnit }

pub type Level = whole(Int) | float(F64)
pub data Reading { at: Moment, level: Level }

fn record(edit summary: Summary, reading: Reading) {
  match reading.level {
    :whole(level) => summary.add_int(reading.at, level)
    :float(level) => summary.add(reading.at, level)
  }
}

// If one pass accepts a series, then its two parts can be summarized separately, and joining them
// gives that same summary.
pub fn join_matches_one_pass(settings: Settings, earlier: [Reading], later: [Reading]) -> Bool {
  claim succeeds and result

  var one_pass = Summary.new(settings), tail = Summary.new(settings)
  for reading in earlier {
    invariant one_pass.has_same_settings(tail)

    record(edit one_pass, reading) catch _ { return true }
  }

  head = copy one_pass
  for reading in later {
    invariant one_pass.is_sequence_of(head, tail)

    record(edit one_pass, reading) catch _ { return true }
    record(edit tail, reading)
  }

  joined = head.join(tail)
  proof joined.sequence_is_unique(one_pass, head, tail)
  joined == one_pass
}

// With the law above, this lets any number of parts be joined in any grouping.
pub proof fn grouping_is_ignored(a: Summary, b: Summary, c: Summary) {
  require a.has_same_settings(b), b.has_same_settings(c)
  require a.precedes(b), b.precedes(c), a.precedes(c)

  claim a.join(b).join(c) == a.join(b.join(c))

  a.join(b).join(c).sequence_is_unique(a.join(b.join(c)), a, b.join(c))
}

// Either may be the receiver, whenever their times say which came first.
pub proof fn order_is_ignored(a: Summary, b: Summary) {
  require a.has_same_settings(b), a.precedes(b), not b.precedes(a)

  claim a.join(b) == b.join(a)

  a.join(b).sequence_is_unique(b.join(a), a, b)
}

pub proof fn settings_are_remembered(settings: Settings) {
  claim Summary.new(settings).settings() == settings

  baseline = Summary.new(settings).settings().baseline
  fixed.units_keep_order(baseline, settings.baseline)
  fixed.units_keep_order(settings.baseline, baseline)
}

// The laws below are about harm, and are stated in the F64s that a user gives and gets.

// A tank that stayed between two levels is never said to have averaged outside them.
pub fn average_is_between_the_levels(
  settings: Settings,
  readings: [(Moment, F64)],
  low: F64,
  high: F64,
) -> Bool {
  require low <= high, readings.all(reading => low <= reading.1 <= high)

  claim result

  var summary = Summary.new(settings)
  for (at, level) in readings {
    invariant summary.is_between(fixed.units_of(low), fixed.units_of(high))

    proof fixed.units_keep_order(low, level)
    proof fixed.units_keep_order(level, high)
    summary.add(at, level) catch _ { continue }
  }

  totals = summary.totals
  average = totals.average() else return true
  spec area = totals.doubled_area.value()

  // The exact average is between the two. Rounding can't take it below the one,
  proof fixed.nearest_keeps_order(average, area, 2 * totals.covered.micros(), low)

  // or above the other.
  proof fixed.nearest_keeps_order(average, area, 2 * totals.covered.micros(), high)
  low <= average <= high
}

// These hold even of a stored summary that someone has altered.
pub proof fn answers_are_possible(summary: Summary, unit: TimeUnit) {
  claim summary.totals.area_above(unit) >= 0.0
  claim if summary.totals.average() is some(average) { average.is_finite() }

  totals = summary.totals
  above = totals.doubled_area_above.value()
  fixed.nearest_keeps_order(totals.area_above(unit), above, 2 * unit.micros(), 0.0)
  if totals.average() is some(average) {
    fixed.nearest_is_finite(average, totals.doubled_area.value(), 2 * totals.covered.micros())
  }
}

// A busy sensor gains no weight: reporting a held level again changes nothing, unless that breaks
// a silence which would have been too long.
pub fn repeating_a_level_changes_nothing(
  before: Summary,
  first: Reading,
  again: Moment,
  next: Reading,
) -> Bool {
  require before.settings().shape == :held, first.at <= again <= next.at
  require if before.settings().max_silence is some(limit) { next.at - first.at <= limit }

  claim succeeds and result

  var quiet = copy before
  record(edit quiet, first) catch _ { return true }

  var busy = copy quiet
  record(edit busy, Reading { ..first, at: again })

  record(edit quiet, next) catch _ { return true }
  record(edit busy, next)
  proof busy.totals.equals_by_amounts(quiet.totals)
  busy == quiet
}

// The laws below are about reports.

spec fn Reading.units(self) -> Int {
  match @level {
    :whole(level) => level * fixed.units_of(1.0)
    :float(level) => fixed.units_of(level)
  }
}

spec fn Reading.is_finite(self) -> Bool {
  if @level is :float(level) { level.is_finite() } else { true }
}

fn record_in(edit report: Report, reading: Reading) {
  claim fails == (not reading.is_finite() or (old report).summary.ends_after(reading.at))
  claim if succeeds { report.follows(old report, reading.at, reading.units()) }
  claim if fails { report == old report }

  match reading.level {
    :whole(level) => report.add_int(reading.at, level)
    :float(level) => report.add(reading.at, level)
  }
}

// Two reports of one series have the same totals between any two borders that they both have.
pub fn other_borders_are_ignored(
  settings: Settings,
  readings: [Reading],
  borders: List<Moment>,
  other_borders: List<Moment>,
  start: Moment,
  end: Moment,
) -> Bool {
  require borders.has(start), borders.has(end), start < end
  require other_borders.has(start), other_borders.has(end)

  claim succeeds and result

  var report = Report.new(settings, borders) catch _ { return true }
  var other = Report.new(settings, other_borders) catch _ { return true }
  proof report.empty_ones_agree(other, start, end)
  for reading in readings {
    // Each gap adds the same share to both ranges, however their periods divide it.
    invariant report.agrees_with(other, start, end)

    spec before = report
    spec other_before = other
    record_in(edit report, reading) catch _ { return true }
    record_in(edit other, reading)
    proof report.go_on_agreeing(
      other,
      before,
      other_before,
      reading.at,
      reading.units(),
      start,
      end,
    )
  }

  (ours, theirs) = (report.totals_between(start, end), other.totals_between(start, end))
  proof ours.equals_by_amounts(theirs)
  ours == theirs
}

// This holds even of a stored report that someone has altered.
pub proof fn enclosing_borders_give_the_summary(report: Report, start: Moment, end: Moment) {
  require report.borders.has(start), report.borders.has(end), start < end
  require if report.summary.span() is some(span) { start <= span.start and span.end <= end }

  claim report.totals_between(start, end) == report.summary.totals

  report.enclosing_range_is_all(start, end)
  report.totals_between(start, end).equals_by_amounts(report.summary.totals)
}

// No run of periods has more above the baseline than the whole summary, even in a stored report
// that someone has altered.
pub proof fn periods_never_exceed_the_summary(report: Report, start: Moment, end: Moment) {
  spec part = report.totals_between(start, end)
  spec whole = report.summary.totals

  require report.borders.has(start), report.borders.has(end), start < end

  claim part.covered <= whole.covered
  claim part.doubled_area_above.value() <= whole.doubled_area_above.value()

  report.range_is_within_summary(start, end)
}

// If one pass accepts a series, then joining the reports of its two parts gives that same report.
pub fn reports_join_as_one_pass(
  settings: Settings,
  borders: List<Moment>,
  earlier: [Reading],
  later: [Reading],
) -> Bool {
  claim succeeds and result

  var one_pass = Report.new(settings, borders) catch _ { return true }
  var tail = copy one_pass
  for reading in earlier {
    record_in(edit one_pass, reading) catch _ { return true }
  }

  head = copy one_pass

  proof head.empty_tail_adds_nothing(tail)
  for reading in later {
    // The one pass is always what joining the head to the tail would give.
    invariant one_pass.is_sequence_of(head, tail)

    spec before = one_pass
    spec tail_before = tail
    record_in(edit one_pass, reading) catch _ { return true }
    record_in(edit tail, reading)
    proof one_pass.stays_a_sequence(before, head, tail, tail_before, reading.at, reading.units())
  }

  joined = head.join(tail)
  proof joined.sequence_is_unique(one_pass, head, tail)
  joined == one_pass
}

// However its slopes are cut and rounded, no period averages outside the levels that were given.
pub fn every_period_is_between_the_levels(
  settings: Settings,
  borders: List<Moment>,
  readings: [(Moment, F64)],
  low: F64,
  high: F64,
  position: Int,
) -> Bool {
  require low <= high, readings.all(reading => low <= reading.1 <= high)
  require 0 <= position < borders.size - 1

  claim result

  var report = Report.new(settings, borders) catch _ { return true }
  for (at, level) in readings {
    invariant report.borders == borders
    invariant report.is_between(fixed.units_of(low), fixed.units_of(high))

    spec before = report

    // The level is between the two in units as well.
    proof fixed.units_keep_order(low, level)
    proof fixed.units_keep_order(level, high)
    record_in(edit report, Reading { at, level: :float(level) }) catch _ { continue }
    proof report.stays_between(
      before,
      at,
      fixed.units_of(level),
      fixed.units_of(low),
      fixed.units_of(high),
    )
  }

  totals = report.periods()[position].totals
  average = totals.average() else return true
  spec area = totals.doubled_area.value()

  // The exact average is between the two. Rounding can't take it below the one,
  proof fixed.nearest_keeps_order(average, area, 2 * totals.covered.micros(), low)

  // or above the other.
  proof fixed.nearest_keeps_order(average, area, 2 * totals.covered.micros(), high)
  low <= average <= high
}

// Extending loses nothing and invents nothing: it gives the report that had every border from the
// start. Good borders are refused exactly if some time after the last border is covered, and one of
// them is strictly inside the samples' span. So one at or after the latest sample never is.
pub fn extending_matches_having_every_border(
  settings: Settings,
  borders: List<Moment>,
  further: List<Moment>,
  readings: [Reading],
) -> Bool {
  claim succeeds and result

  var short = Report.new(settings, borders) catch _ { return true }
  var long = Report.new(settings, borders + further) catch _ { return true }
  var has_overrun = false
  proof long.empty_one_extends(short, further)
  for reading in readings {
    // The periods that both have get the same share of each gap.
    invariant short.borders == borders and long.extends(short, further)
    invariant short.has_overrun() == has_overrun

    spec before = long
    spec short_before = short
    if short.summary.span() is some(span) and reading.at > borders[borders.size - 1] {
      gap = reading.at - span.end
      if 0s < gap <= (settings.max_silence else gap) { has_overrun = true }
    }

    record_in(edit long, reading) catch _ { return true }
    record_in(edit short, reading)
    proof long.goes_on_extending(short, before, short_before, further, reading.at, reading.units())
  }

  is_too_late = has_overrun
    and short.summary.span() is some(span)
    and further.any(border => span.start < border < span.end)

  var extended = copy short
  extended.extend(further) catch _ { return is_too_late }
  proof extended.extension_is_unique(long, short, further)
  extended == long and not is_too_late
}
