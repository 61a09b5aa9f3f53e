// Laws about several calls. This file is only here for its proofs, and users can't import it.
import ./fixed
import ./gauge { Settings, Summary }

pub type Level = whole(Int) | float(F64)
pub data Reading { at: Moment, level: Level }

fn record(edit summary: Summary, reading: Reading) {
  match reading.level {
    :whole(level) => summary.add_int(reading.at, level)
    :float(level) => summary.add(reading.at, level)
  }
}

// If one pass accepts a series, then its two parts can be summarized separately, and joining them
// gives that same summary.
pub fn join_matches_one_pass(settings: Settings, earlier: [Reading], later: [Reading]) -> Bool {
  claim succeeds and result

  var one_pass = Summary.new(settings), tail = Summary.new(settings)
  for reading in earlier {
    invariant one_pass.has_same_settings(tail)

    record(edit one_pass, reading) catch _ { return true }
  }

  head = copy one_pass
  for reading in later {
    invariant one_pass.is_sequence_of(head, tail)

    record(edit one_pass, reading) catch _ { return true }
    record(edit tail, reading)
  }

  joined = head.join(tail)
  proof joined.sequence_is_unique(one_pass, head, tail)
  joined == one_pass
}

// With the law above, this lets any number of parts be joined in any grouping.
pub proof fn grouping_is_ignored(a: Summary, b: Summary, c: Summary) {
  require a.has_same_settings(b), b.has_same_settings(c)
  require a.precedes(b), b.precedes(c), a.precedes(c)

  claim a.join(b).join(c) == a.join(b.join(c))

  a.join(b).join(c).sequence_is_unique(a.join(b.join(c)), a, b.join(c))
}

// Either may be the receiver, whenever their times say which came first.
pub proof fn order_is_ignored(a: Summary, b: Summary) {
  require a.has_same_settings(b), a.precedes(b), not b.precedes(a)

  claim a.join(b) == b.join(a)

  a.join(b).sequence_is_unique(b.join(a), a, b)
}

pub proof fn settings_are_remembered(settings: Settings) {
  claim Summary.new(settings).settings() == settings

  baseline = Summary.new(settings).settings().baseline
  fixed.units_keep_order(baseline, settings.baseline)
  fixed.units_keep_order(settings.baseline, baseline)
}
