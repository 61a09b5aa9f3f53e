# gauge
Time-weighted averages and areas of levels that are sampled irregularly, such as tank levels and
queue lengths. Each level counts by how long it lasted, so the busy moments don't outweigh the quiet
ones. Summaries of neighboring spans can be joined later.

Add it to a Stet program with `stet add PATH/TO/THIS/FOLDER local/gauge`.

```stet
import local/gauge { Settings, Summary }

fn main() {
  start = Clock.now()
  settings = Settings { shape: :held, max_silence: 5m, baseline: 10.0 }

  var first = Summary.new(settings)
  first.add(start, 2.0)
  first.add(start + 90s, 50.0)

  var second = Summary.new(settings)
  second.add(start + 100s, 0.0)
  second.add(start + 1h, 7.0)  // That gap is over 5 minutes, so it's uncovered.

  totals = first.join(second).totals
  if totals.average() is some(average) {
    // Prints "6.8 over 100s, with 400 above the baseline".
    Console.print("{average} over {totals.covered}, with {totals.area_above()} above the baseline")
  }
}
```

demo/main.stet is a longer example, with a sloping level and a stored summary.

| Setting | Default | What it means |
|-|-|-|
| `shape` | `:held` | A level stays until the next sample. With `:sloping`, a line is drawn to the next. |
| `max_silence` | none | A longer gap between samples adds no covered time and no area. |
| `baseline` | `0.0` | The level that `area_above` measures from. It must be finite. |

| On a `Summary` | What it does |
|-|-|
| `add(at, level)`, `add_int(at, level)` | Records an F64 or an Int at a Moment. Fails with `OutOfOrder` if that's before the latest sample, or with `NotFinite`. |
| `totals` | The totals from the first sample to the last. |
| `totals_until(now)` | The same, with the last level held until `now` if that's within the allowed silence. Fails with `OutOfOrder` if `now` is before the latest sample. |
| `join(other)` | Returns the summary of both, including the stretch between them. Fails with `:overlap` or `:different_settings`. |
| `span()`, `settings()` | The times of the first and last samples, and the settings it was made with. |

| On `Totals` | What it is |
|-|-|
| `covered` | The time that counts, as a Duration. |
| `average()` | The area divided by the covered time, or none if no time is covered. |
| `area(unit = 1s)` | The area beneath the levels. With `1h`, kW gives kWh. |
| `area_above(unit = 1s)` | The area above the baseline. Segments are split where they cross it. |

Join only neighbors: once Monday is joined to Wednesday, Tuesday overlaps the result. To keep a
summary for later, write it with `json.encode` or `bytes.encode`.

## Accuracy and cost
Totals are kept as big integers, so they can't drift or overflow, and joins are exact for every
level and both shapes. An answer is rounded to the nearest F64 when you read it, which for an area
beyond an F64's range is an infinity. The only earlier rounding is at a sloping crossing of the
baseline, whose area goes down to a multiple of 2^-1075 level-microseconds (less than 10^-323).

A summary's size doesn't grow with its samples, and is about a kilobyte for ordinary levels. Adding
one took about 0.3 µs on the machine that this was written on, and over 1 µs at a crossing.

## What's proved
- Each sample adds just the time and area since the one before, held or sloping, and just the part
  of that area that's above the baseline. After too long a gap it adds nothing. `totals_until` adds
  the last level by the same rule.
- Joining the summaries of a series' two parts gives exactly the summary of one pass, and the
  grouping of several joins makes no difference (proved.stet).
- A join is refused exactly when the spans overlap or the settings differ. A sample is refused
  exactly when it's out of order or not finite, and then changes nothing.
- The covered time is never more than the span, and the area above the baseline is never negative.

These are about the exact numbers inside a summary, for calls that return. Converting levels and
the baseline to those numbers, reading F64 answers from them, and saving a summary are only tested,
by examples, round trips and a model that adds up thin slices of time. A stored summary is checked
as it's read for times and signs that contradict each other, which can't catch every altered digit.
