// What an app can choose about the forecasts and the pace.

pub type Positive = Size where it >= 1

pub data Options {
  // How many days after today a forecast covers.
  days: Positive = 120,
  // How many runs of luck a forecast averages.
  trials: Positive = 8,
  // The fastest pace to consider, in new cards a day.
  max_pace: Size = 50,
  // The largest backlog that's manageable. By default it's half of her longest day's riding, or
  // 300 seconds if that's more.
  backlog_limit_seconds: Size? = none,
}
