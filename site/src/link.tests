import ./helpers/dates { day_named }

fn on_new_year(fragment: Str) -> Link { link_in(fragment, day_named("2028-01-01").date()) }

test on_new_year {
  ""                 => :plain
  "day=2027-01-01"   => :day(day_named("2027-01-01"))
  "day=2028-01-02"   => :day(day_named("2028-01-02"))
  "day=2028-01-03"   => :no_wall(:not_yet(day_named("2028-01-03")))
  "day=2026-12-31"   => :no_wall(:before_first)
  "day=2100-01-01"   => :no_wall(:after_last)
  "day=2027-02-29"   => :no_wall(:not_a_date)
  "day=2027-3-1"     => :no_wall(:not_a_date)
  "day=2027-03-01&x" => :no_wall(:not_a_date)
  "day="             => :no_wall(:not_a_date)
  "2027-03-01"       => :no_wall(:not_a_date)
}

test "the address bar gets the same fragment as a link that's shared" (day: Day) {
  expect "{href_for(day)}" == "#{fragment_for(day)}"
}
