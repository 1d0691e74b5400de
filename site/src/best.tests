import ./helpers/dates { day_named }

type Tries = List<(u8, Bool, i8)> where it.size >= 1

test "a day's best is that of all its finishes, in any order" (tries: Tries) {
  day = day_named("2027-03-01")
  bests = tries.map(((moves, has_hints, days_late)) => {
    date = time.Date.from_day_number(day.number + days_late)
    Best.of(Finish { day, moves, has_hints, date })
  })

  var best = bests[0]
  for other in bests { best = other.joined(best) }
  expect best.moves == tries.map(t => Int(t.0)).min()
  expect best.without_hints == tries.filter(t => not t.1).map(t => Size(t.0)).min()
  expect best.is_on_time == tries.any(t => t.2 <= 0)
}

// Players have text like this, so it has to go on opening.
const saved_text = `{"best":{"moves":5,"without_hints":7,"is_on_time":true},"checksum":1762908371}`

test "a result's text opens on its own day, and never as another result" {
  (day, best) = (day_named("2027-03-01"), Best { moves: 5, without_hints: 7, is_on_time: true })
  expect text_of(best, day) == saved_text and best_in(saved_text, day) == best
  expect best_in(saved_text, day_named("2027-03-02")) is none
  for at in 0..saved_text.size {
    for letter in ["", "0", "1", "5", "9", "x"] {
      text = "{saved_text[..at]}{letter}{saved_text[at + 1..]}"
      expect text == saved_text or best_in(text, day) is none
    }
  }
}
