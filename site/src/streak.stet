// `on_time` has the numbers of the days whose walls were finished on or before their own dates.
pub fn streak(on_time: Set<Int>, today: Int) -> Size {
  spec end = if on_time.has(today) { today } else { today - 1 }
  claim every back in 0..result { on_time.has(end - back) }
  claim not on_time.has(end - result)

  // A streak isn't lost while there's still time for today's wall, and none outlives a missed day.
  claim (result > 0) == (on_time.has(today) or on_time.has(today - 1))

  last = if on_time.has(today) { today } else { today - 1 }
  var days = 0
  while on_time.has(last - days) { days += 1 }
  days
}
