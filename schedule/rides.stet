// Her rides, today and on the days ahead. Today is day 0, and tomorrow is day 1.

import ./session { Seconds }

// The lengths of her rides.
pub data Rides {
  // The ones that are still ahead of her today.
  today: List<Seconds>,
  // Each day's, starting tomorrow. It repeats, so it's usually a week long.
  timetable: Timetable,
}

pub type Timetable = List<List<Seconds>> where it.size > 0

pub fn Rides.on(self, days_ahead: Size) -> [Seconds] {
  claim result == rides_on(self, days_ahead)

  if days_ahead == 0 { @today } else { @timetable[(days_ahead - 1) % @timetable.size] }
}

// The terms that the claims use.

pub spec fn rides_on(rides: Rides, day: Int) -> [Int] {
  if day <= 0 { rides.today } else { rides.timetable[(day - 1) % rides.timetable.size] }
}
