# Notes

## Open questions about the spec
None.

## Rules that must always hold
Rules 1 to 9 hold for a summary, for a report, and for each of a report's periods.

1. A level counts by how long it lasted, and not by how often it was reported.
2. Joining the summaries of neighboring spans gives exactly what one pass would have given.
3. A gap longer than the allowed silence adds no covered time and no area.
4. No time is counted twice: summaries that overlap are refused, and so is a sample from the past.
5. The area above the baseline counts only what's above it, and a dip never takes any away.
6. A sample or an extension that's refused changes nothing, and says why.
7. An average is never outside the levels that were recorded, taking each as its nearest F64.
8. Whatever is stored can be read back as it was.
9. No call panics.
10. Cutting neither loses nor invents anything. The totals between two borders are exactly the same
    whatever other borders the report has, and are the plain summary's if the two enclose every
    sample. Even in a report read from altered text, the periods together never have more area above
    the baseline than the summary.
11. An extended report is exactly the one that would have had all its borders from the start, so its
    earlier periods and its plain summary don't change.
12. An extension whose first border is at or after the latest sample is never too late, unless the
    report's overrun is unknown.

## Other rules that a user would notice
- Several samples may share an instant. The level arrives at the first and goes on from the last.
- A negative level makes negative area.
- An empty summary joins with any that has the same settings, and changes nothing.
- Reading as of a time isn't a sample. The silence is judged up to that time, even if it's after the
  periods that were asked for.
- A range's refusals, in order, are a start that isn't a border, an end that isn't one, an end that
  isn't after the start, and `OutOfOrder`.
- Reading may refuse any stored report that the package couldn't have written, such as one without
  exactly one set of totals for each period.
- A report whose overrun is unknown isn't equal to one that's made afresh from the same samples.
