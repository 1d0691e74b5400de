// What a day keeps of its finishes, and that as text.
import crc
import json { Json }
import time
import ./day { Day }
import ./game { stars_for }

// `date` is the device's, when the last move was made.
pub data Finish { day: Day, moves: Size, has_hints: Bool, date: time.Date }

// `is_on_time` says that some finish came on or before the day's own date.
pub data Best { moves: Size, without_hints: Size?, is_on_time: Bool }
Best is Json

pub fn Best.of(finish: Finish) -> Best {
  claim result.moves == finish.moves
  claim result.without_hints == (if finish.has_hints { none } else { some(finish.moves) })
  claim result.is_on_time == (finish.date.day_number() <= finish.day.number)

  Best {
    moves: finish.moves,
    without_hints: if finish.has_hints { none } else { finish.moves },
    is_on_time: finish.date.day_number() <= finish.day.number,
  }
}

pub fn Best.joined(self, other: Best) -> Best {
  claim result.moves == min(@moves, other.moves)
  claim result.is_on_time == (@is_on_time or other.is_on_time)

  // A count with no hints is never made up, and is never lost except to a lower one.
  claim result.without_hints == @without_hints or result.without_hints == other.without_hints
  claim every kept in [@without_hints, other.without_hints] {
    if kept is some(moves) { result.without_hints is some(fewest) and fewest <= moves }
  }

  Best {
    moves: min(@moves, other.moves),
    without_hints: match (@without_hints, other.without_hints) {
      (some(one), some(another)) => min(one, another)
      (one, none) | (none, one) => one
    },
    is_on_time: @is_on_time or other.is_on_time,
  }
}

pub fn stars_of(best: Best?, day: Day) -> Int {
  if best is some(kept) { stars_for(kept.moves, day.par()) } else { 0 }
}

data KeptBest { best: Best, checksum: u32 }
KeptBest is Json { is_saved = true }

pub fn text_of(best: Best, day: Day) -> Text {
  json.encode(KeptBest { best, checksum: checksum(best, day) })
}

// Returns none if the text is damaged, or is another day's.
pub fn best_in(text: Str, day: Day) -> Best? {
  kept = try json.try_decode<KeptBest>(text)
  if kept.checksum == checksum(kept.best, day) { kept.best } else { none }
}

pub proof fn reads_back(best: Best, day: Day) { claim best_in(text_of(best, day), day) == best }

fn checksum(best: Best, day: Day) -> u32 { crc.crc32(0, day.name() + json.encode(best)) }
