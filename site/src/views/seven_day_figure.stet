import ../rules/seven_days { SevenDays }

// A horse's busiest seven days, given its `points` on the day that's on show.
pub view SevenDayFigure(seven: SevenDays, points: Int) {
  total = seven.counted_elsewhere + points

  <span class="seven-days" class.danger={total > seven.limit}>
    "{total} of {seven.limit} "<span class="unit">"in 7 days"</span>
  </span>
}
