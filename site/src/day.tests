import ./helpers/dates { day_named }

test "the days run from 2027 to 2099" {
  expect first_day.name() == "2027-01-01" and last_day.name() == "2099-12-31"
  for (year, month, day) in [(2026, 12, 31), (2100, 1, 1), (0, 1, 1), (9999, 12, 31)] {
    expect Day.on(time.Date { year, month, day }) is none
  }
}

test "par rises through every week, and carts and doorways alternate" {
  monday = day_named("2027-02-01")
  for number in first_number..=last_number {
    day = Day { number }
    expect day.par() == [5, 5, 6, 6, 7, 7, 8][(number - monday.number).floor_mod(7)]
    expect number == first_number or day.errand() != Day { number: number - 1 }.errand()
  }

  expect ["2027-01-01", "2028-02-29", "2099-12-31"].map(name => day_named(name).par()) == [7, 5, 6]
}

test "the seasons are the northern ones" {
  for (season, first, last) in [
    (Season.winter, "2027-12-01", "2028-02-29"),
    (:spring, "2028-03-01", "2028-05-31"),
    (:summer, "2028-06-01", "2028-08-31"),
    (:autumn, "2028-09-01", "2028-11-30"),
  ] {
    for number in day_named(first).number..=day_named(last).number {
      expect Day { number }.season() == season
    }
  }
}
