// A tank reports its level in liters only when it changes. Each shift keeps its own summary, and
// the two are joined into one for the day.
import gauge { Settings, Summary, Totals }
import json

const tank = Settings { shape: :sloping, max_silence: 3h, baseline: 800.0 }

// Each reading is the time since midnight and a level.
fn summarize(readings: [(Duration, F64)]) -> Summary {
  midnight = Moment.from_seconds(1_800_057_600)
  var summary = Summary.new(tank)
  for (time, liters) in readings { summary.add(midnight + time, liters) }
  summary
}

fn report(name: Str, totals: Totals) {
  average = totals.average() else return Console.print("{name}: no readings to average")
  hours = totals.covered.float_seconds() / 3600.0
  excess = totals.area_above(1h)
  Console.print(
    "{name}: {average.to_fixed(1)} L on average over {hours} h, "
      + "and {excess.to_fixed(1)} liter-hours above {tank.baseline} L"
  )
}

fn main() {
  early = summarize([(6h, 400.0), (8h, 1000.0), (11h, 900.0), (13h, 700.0)])

  // The sensor is silent from 16:00 to 21:00, so those hours don't count.
  late = summarize([(14h, 600.0), (16h, 500.0), (21h, 850.0), (22h, 850.0)])

  report("early shift", early.totals)
  report("late shift", late.totals)

  // A summary can be stored, and joined later. The join adds the hour between the shifts.
  stored = json.encode(early)
  day = json.decode<Summary>(stored).join(late)
  report("whole day", day.totals)

  _ = day.join(late) catch e { return Console.print("late shift again: {e}") }
}
