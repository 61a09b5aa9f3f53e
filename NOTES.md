# Notes

## Open questions about the spec
None.

## Rules that must always hold
Rules 1 to 9 hold for a summary, for a report, and for each of a report's periods.

1. A level counts by how long it lasted, and not by how often it was reported.
2. Joining the summaries of neighboring spans gives exactly what one pass would have given.
3. A gap longer than the allowed silence adds no covered time and no area.
4. No time is counted twice: summaries that overlap are refused, and so is a sample from the past.
5. The area above the baseline counts only what's above it, and a dip never takes any away.
6. A sample that's refused changes nothing.
7. An average is never outside the levels that were recorded, taking each as its nearest F64.
8. Every summary that's stored can be read back as it was.
9. No call panics.
10. Cutting neither loses nor invents anything. The totals between two borders are exactly the same
    whatever other borders the report has. If the two enclose every sample, they're exactly the
    plain summary's.
11. Extending changes neither the periods that a report already has nor its plain summary.
12. An extension that's refused changes nothing, and says why.
13. In every report, even one read from altered text, the periods together never have more area
    above the baseline than the summary.
14. An extended report has exactly the totals that it would have had with all its borders from the
    start.
15. An extension whose first border is at or after the latest sample is never too late, except for
    the earlier stored reports under "Extending a report".

## Other rules that a user would notice
- Summaries needn't touch to be joined. The stretch between them is treated as one pass would treat
  it, so a summary that belongs between two that were already joined is refused as an overlap.
- The allowed silence is optional, and there's no limit by default.
- Spans that share only an instant don't overlap. If both lie wholly in that instant, the receiver's
  samples come first.
- No part of a gap that's too long is covered, not even its first stretch. A gap of exactly the
  allowed silence is covered.
- Time below the baseline adds nothing to the area above it, and takes nothing away.
- Nothing that's stored has a checksum. A changed digit that leaves possible totals is read.
- The area at a sloping crossing of the baseline is rounded down, so that a summary doesn't grow.
- Several samples may share an instant. The level arrives at the first and goes on from the last.
- Either summary may be the receiver of a join.
- An empty summary joins with any that has the same settings, and changes nothing.
- `totals_until` holds the last level flat even if the shape is sloping, and isn't itself a sample.
- A negative level makes negative area.
- A stored summary is refused unless some series has its span and covered time, under its allowed
  silence. It's also refused if a level or an area is beyond what finite levels give, or if the area
  above the baseline is negative, or is less or more than the baseline and the whole area allow.
- Where two refusals apply, `NotFinite` comes before `OutOfOrder`, and `:different_settings` before
  `:overlap`.

### Reports
- A report needs two or more borders, which strictly increase. Each two neighbors bound a period.
- It takes and refuses the same samples as a summary, even outside its borders. Only the time inside
  a period counts for that period, and one with nothing covered is still listed.
- A border isn't a sample. A held level carries across it, a slope is cut where it stands, and
  silence is judged on the whole gap between two samples.
- Held totals are exact. A cut through a slope may round an area, by less than 10^-323
  level-microseconds.
- Totals are given only from one border to a later one. The refusals, in order, are a start that
  isn't a border, an end that isn't one, an end that isn't after the start, and `OutOfOrder`.
- As of a given time, the last level is held flat as for a summary. The silence is judged up to that
  time, even if it's after the periods that were asked for.
- A join shares the stretch between two reports among the periods that it crosses. The refusals, in
  order, are different settings, different borders, and overlap of the samples' spans.
- Reading may refuse any stored report that the package couldn't have written.
- A stored report is refused for bad borders, for a summary that would be refused alone, or unless
  it has one set of totals for each period. It's refused if a period covers negative time, or more
  than it shares with the samples' span, or if the periods together cover more than the summary. A
  period's areas are held to the same limits as a stored summary's.
- What a stored report's summary has beyond its periods must be possible for the time outside the
  borders. It covers no more than the samples' span has there, and its areas keep to a period's
  limits. So if the borders enclose every sample, the periods add up to exactly the summary.
- A report with samples both before its first border and after its last is stored with its overrun,
  which is the totals after the last border. An overrun must be possible for the time after the
  borders, and leave what's possible for the time before them. A record that lacks one is read as an
  earlier version's.
- A report's size grows with its periods, and not with its samples. Adding a sample doesn't walk
  through periods that its gap doesn't touch.

### Extending a report
- Each further border adds one period at the end. They must strictly increase from the report's last
  border, or the whole list is refused with `:not_increasing`, which comes before `TooLate`.
- An empty list is always accepted, and changes nothing.
- Extending isn't a sample, and doesn't end a silence. The result is the report that would have been
  made with all the borders from the start, and it's stored in the same form.
- The list is refused with `TooLate` exactly if some time after the last border is covered, and one
  of its borders is strictly between the first sample and the latest.
- The exception is a report that was stored without its overrun, though it had samples on both sides
  of its borders and something covered outside them. It refuses every further border with `TooLate`,
  even after more samples or being stored again, and so does any join with it. It isn't equal to a
  report that's made afresh from the same samples.
- Extending doesn't walk through the periods that are already there.
