import gauge { Settings, Summary }

pub const earliest = Moment.checked_from_micros(-(1 << 59)) else panic("it's in range")
pub const latest = Moment.checked_from_micros(1 << 59) else panic("it's in range")

pub fn second(n: Int) -> Moment { Moment.epoch() + n * 1s }

// Each sample is a time in seconds and a level.
pub fn summarize(samples: [(Int, F64)], settings: Settings = Settings {}) -> Summary {
  var summary = Summary.new(settings)
  for (at, level) in samples { summary.add(second(at), level) }
  summary
}
