test "the timetable starts tomorrow, and repeats" {
  rides = Rides { today: [1], timetable: [[2], [3, 4]] }
  expect [0, 1, 2, 3].map(ahead => rides.on(ahead).sum()) == [1, 2, 7, 2]
}
