// Lemmas for which days count.

part of counted_days

// An item is within a bound exactly if more items are than come before it.
proof fn rank_in_sorted(sorted: [Int], at: Int, most: Int) {
  require 0 <= at < sorted.size
  require every j in 0..sorted.size {
    every i in 0..j { sorted[i] <= sorted[j] }
  }

  claim (sorted[at] <= most) == (sorted.count(other => other <= most) > at)
}

// Days can be counted by their totals or by their rides.
proof fn count_of_totals(totals: [Int], timetable: [List<Seconds>], most: Int) {
  require totals.size == timetable.size,
    every day, seconds in totals { seconds == timetable[day].sum() }
  claim totals.count(other => 0 < other <= most)
    == timetable.count(other => 0 < other.sum() <= most)

  if totals.size > 0 {
    count_of_totals(totals[..totals.size - 1], timetable[..totals.size - 1], most)
  }
}
