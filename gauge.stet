// Averages and integrates irregularly sampled levels by how long each lasted.

pub module

must not panic

// A file's claims use the terms in terms/, and the lemmas in proofs/, that have the same file name.
part report, extend, saved, saved_report
part terms/gauge, terms/report, terms/extend, terms/saved, terms/saved_report
part proofs/gauge, proofs/report, proofs/extend, proofs/saved, proofs/saved_report

import big { Integer }
import bytes { Bytes }
import json { Json }
import ./fixed
import ./segment { Line, Segment, is_doubled_area_above_zero }
import ./totals as accumulated { Amounts, amounts_in }

pub type Totals = accumulated.Totals
pub type TimeUnit = accumulated.TimeUnit

// Between two samples, a level either stays as it was or moves in a straight line to the next.
pub type Shape = held | sloping

pub type Silence = Duration where it >= 0s
pub type Baseline = F64 where it.is_finite()

pub data Settings {
  shape: Shape = :held,
  // A longer gap between two samples is uncovered from end to end. With none, no gap is too long.
  max_silence: Silence? = none,
  // The level that Totals.area_above measures from.
  baseline: Baseline = 0.0,
}

// The times of a summary's first and last samples.
pub data Span { start: Moment, end: Moment }

pub data OutOfOrder { at: Moment, latest: Moment }
pub data NotFinite { at: Moment }
pub type JoinError = different_settings | overlap(Span, Span)

OutOfOrder is Shown {
  fn text(self) -> Text { "{@at} is before the latest sample, at {@latest}" }
}

NotFinite is Shown {
  fn text(self) -> Text { "the level at {@at} isn't a finite number" }
}

JoinError is Shown {
  fn text(self) -> Text {
    match self {
      :different_settings => "the summaries were made with different settings"
      :overlap(a, b) => "the span from {a.start} to {a.end} overlaps {b.start} to {b.end}"
    }
  }
}

// Settings, with the baseline converted once to fixed point.
data Rules { shape: Shape, max_silence: Silence?, baseline: Integer }

data Sample { at: Moment, level: Integer }

// The only samples that a summary keeps. They're the same one if it has had only one.
data Ends { first: Sample, last: Sample }

fn Ends.span(self) -> Span { Span { start: @first.at, end: @last.at } }

// A series of samples, reduced to its totals and its two ends.
pub type Summary { rules: Rules, ends: Ends?, pub readonly totals: Totals }
  // No time is counted twice.
  claim if @ends is some(ends) {
    0s <= @totals.covered <= ends.last.at - ends.first.at
  } else {
    @totals.is_zero()
  }

  // Time is only left out by a gap that's too long. If no silence is allowed, every gap is.
  claim if @ends is some(ends) and @totals.covered != ends.last.at - ends.first.at {
    @rules.max_silence is some(limit) and ends.last.at - ends.first.at - @totals.covered > limit
  }

  claim if @rules.max_silence == 0s { @totals.covered == 0s }

  // Finite levels could have made its totals, and a dip has taken nothing from the area above.
  claim @totals.amounts().is_possible(@rules.baseline.value())

  // Its baseline and levels are finite.
  claim fixed.is_float(@rules.baseline.value()) and fixed.is_in_range(@rules.baseline.value())
  claim if @ends is some(ends) {
    fixed.is_in_range(ends.first.level.value()) and fixed.is_in_range(ends.last.level.value())
  }

pub Summary is Equal

pub fn Summary.new(settings: Settings = Settings {}) -> Summary {
  claim terminates
  claim result.ends is none
  claim result.rules.shape == settings.shape and result.rules.max_silence == settings.max_silence
  claim fixed.from_float(settings.baseline) == result.rules.baseline

  baseline = fixed.from_float(settings.baseline) else never
  rules = Rules { shape: settings.shape, max_silence: settings.max_silence, baseline }
  Summary { rules, ends: none, totals: Totals.zero() }
}

pub fn Summary.settings(self) -> Settings {
  claim terminates
  claim result.shape == @rules.shape and result.max_silence == @rules.max_silence
  claim fixed.units_of(result.baseline) == @rules.baseline.value()

  baseline = fixed.to_float(@rules.baseline)
  proof fixed.float_comes_back(baseline, @rules.baseline.value())
  Settings { shape: @rules.shape, max_silence: @rules.max_silence, baseline }
}

// Returns none if there have been no samples.
pub fn Summary.span(self) -> Span? {
  claim terminates
  claim result == @ends.map(ends => Span { start: ends.first.at, end: ends.last.at })

  @ends.map(ends => ends.span())
}

// Records that the level was this at that time. Samples go in order of time. Several may share an
// instant, and then the level goes on from the last of them.
pub fn Summary.add(edit self, at: Moment, level: F64) fails OutOfOrder | NotFinite {
  claim terminates
  claim fails == (not level.is_finite() or (old self).ends_after(at))
  claim if not level.is_finite() { fails NotFinite(refusal) and refusal.at == at }
  claim if level.is_finite() and fails { fails OutOfOrder(refusal) and @explains(refusal, at) }
  claim if fails { self == old self }
  claim if succeeds and fixed.from_float(level) is some(units) { @continues(old self, at, units) }

  exact = fixed.from_float(level) else fail NotFinite { at }
  @add_sample(Sample { at, level: exact })
}

// The same as add, for an Int. It's exact even where an F64 couldn't hold the number.
pub fn Summary.add_int(edit self, at: Moment, level: Int) fails OutOfOrder {
  claim terminates
  claim fails == (old self).ends_after(at)
  claim if fails OutOfOrder(refusal) { @explains(refusal, at) }
  claim if fails { self == old self } else { @continues(old self, at, fixed.from_int(level)) }

  @add_sample(Sample { at, level: fixed.from_int(level) })
}

fn Summary.add_sample(edit self, take sample: Sample) fails OutOfOrder {
  proved require fixed.is_in_range(sample.level.value())

  @check_order(sample.at)
  gain = @gain_from(sample)
  @advance(sample, gain)
}

fn Summary.check_order(self, at: Moment) fails OutOfOrder {
  if @ends is some(ends) and at < ends.last.at { fail OutOfOrder { at, latest: ends.last.at } }
}

// Returns what a next sample would add to the totals. That's the costly part of adding or joining,
// so it's a step of its own, whose answer a report uses for its periods too.
fn Summary.gain_from(self, next: Sample) -> Totals {
  proved require not @ends_after(next.at), fixed.is_in_range(next.level.value())

  claim @would_gain(result, next)

  ends = @ends else return Totals.zero()
  segment = @rules.segment_between(ends.last, next) else return Totals.zero()
  gain = Totals.of_segment(segment, @rules.baseline)
  proof @rules.gain_is_all(Totals.zero(), gain, ends.last, next)
  proof segment.line().piece_is_possible(0, segment.length.micros(), @rules.baseline.value())
  gain
}

fn Summary.advance(edit self, take sample: Sample, gain: Totals) {
  proved require not @ends_after(sample.at), fixed.is_in_range(sample.level.value())
  proved require @would_gain(gain, sample)

  claim @continues(old self, (old sample).at, (old sample).level)

  edit ends = @ends else {
    @ends = Ends { first: sample, last: sample }
    return
  }

  proof @totals.amounts().sum_is_possible(gain.amounts(), @rules.baseline.value())
  @totals = @totals.plus(gain)
  ends.last = sample
}

// Returns the totals with the last level held until `now`, or just the totals so far if that would
// be longer than the allowed silence. Asking isn't a sample, so it doesn't end a silence.
pub fn Summary.totals_until(self, now: Moment) -> Totals fails OutOfOrder {
  claim terminates
  claim fails == @ends_after(now)
  claim if fails OutOfOrder(refusal) { @explains(refusal, now) }
  claim if @ends is none { succeeds and result.is_zero() }
  claim if succeeds and @ends is some(ends) {
    @rules.accumulates(@totals, result, ends.last, Sample { at: now, level: ends.last.level })
  }

  held = @held_sample(now) else return @totals
  @totals.plus(@gain_from(held))
}

// Returns the sample that would report the last level again now, or none if there's no level yet.
fn Summary.held_sample(self, now: Moment) -> Sample? fails OutOfOrder {
  @check_order(now)
  ends = try @ends
  Sample { at: now, level: ends.last.level }
}

// Returns the summary that one pass over the samples of both would have made. That includes the
// stretch between the two, unless it's longer than the allowed silence.
//
// Either may be the earlier one, and their spans may share an instant. If both lie wholly in the
// same instant, this one's samples come first.
pub fn Summary.join(self, other: Summary) -> Summary fails JoinError {
  claim terminates
  claim fails == (not @has_same_settings(other) or @overlaps(other))
  claim (fails :different_settings) == not @has_same_settings(other)
  claim if fails :overlap(first, second) { @span() == first and other.span() == second }
  claim if succeeds {
    if @precedes(other) {
      result.is_sequence_of(self, other)
    } else {
      result.is_sequence_of(other, self)
    }
  }

  if @rules != other.rules { fail :different_settings }
  is_first = @goes_before(other)
  head = if is_first { self } else { other }
  tail = if is_first { other } else { self }
  theirs = tail.ends else return head
  head.followed_by(tail, head.gain_from(theirs.first))
}

// Returns whether a join takes this one's samples first, and fails if neither can go first.
fn Summary.goes_before(self, other: Summary) -> Bool fails JoinError {
  ours = @ends else return true
  theirs = other.ends else return true
  if ours.last.at <= theirs.first.at { return true }
  if theirs.last.at <= ours.first.at { return false }
  fail :overlap(ours.span(), theirs.span())
}

// Returns the summary of this one's samples and then a later one's, given what the first of those
// would add to this one.
fn Summary.followed_by(self, later: Summary, gain: Totals) -> Summary {
  proved require @has_same_settings(later), @precedes(later)
  proved require later.ends is some(ends) and @would_gain(gain, ends.first)

  claim result.is_sequence_of(self, later)

  ours = @ends else return later
  theirs = later.ends else never
  totals = @totals.plus(gain).plus(later.totals)

  // Each of the two sums keeps the totals possible.
  spec baseline = @rules.baseline.value()
  proof @totals.amounts().sum_is_possible(gain.amounts(), baseline)
  proof @totals.amounts().plus(gain.amounts()).sum_is_possible(later.totals.amounts(), baseline)
  Summary { ..self, ends: Ends { first: ours.first, last: theirs.last }, totals }
}

// Returns the line from one sample to the next, or none if the gap is too long to be covered.
fn Rules.segment_between(self, from: Sample, to: Sample) -> Segment? {
  require from.at <= to.at

  gap = to.at - from.at
  if @max_silence is some(limit) and gap > limit { return none }
  match @shape {
    :held => Segment { from: from.level, to: from.level, length: gap }
    :sloping => Segment { from: from.level, to: to.level, length: gap }
  }
}
