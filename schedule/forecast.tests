import ../memory/grouping { history_of }
import ../memory/model { Model }
import ./counted_days { days_that_count }
import ./progress { Progress }
import ./session { Card }

test "a forecast is the mean of its trials" {
  rides = Rides { today: [300], timetable: [[300], [300], [300], [300], [], [], [300]] }
  simulation =
    Simulation(Progress(List.filled_by(500, id => Card { id }), history_of([]), Model {}, 0), 40)
  (a, b) = (simulation.run(rides, 8, 0), simulation.run(rides, 8, 1))
  forecast =
    forecast_at(simulation, rides, 8, Options { days: 40, trials: 2 }, days_that_count(rides))
  expect a != b
  expect forecast.new_cards == (a.new_cards + b.new_cards + 1) / 2
  expect forecast.full_days == (a.full_days + b.full_days + 1) / 2
  expect forecast.short_days == (a.short_days + b.short_days + 1) / 2
  expect forecast.backlog_seconds
    == List.filled_by(40, day => (a.backlog_seconds[day] + b.backlog_seconds[day] + 1) / 2)
}
