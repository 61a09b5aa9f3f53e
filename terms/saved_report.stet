// The terms that the claims in saved_report.stet are written in.
part of gauge

spec fn SavedReport.describes(self, report: Report) -> Bool {
  @summary.describes(report.summary)
    and are_times_of(@borders_us, report.borders)
    and (if @overrun is some(saved) {
      report.overrun is :known(found) and saved.describes(found)
    } else {
      true
    })
    and @periods.size == report.period_totals.size
    and every i, period in @periods { period.describes(report.period_totals[i]) }
}

spec fn are_times_of(micros: [Int], borders: [Moment]) -> Bool {
  micros.size == borders.size and every i, border in borders { micros[i] == border.micros() }
}
