// How the climb and the season are spread over the seconds that they take to watch.
import ./season

pub const steps_per_second = 5.0

// The crew rests at the top for as long as this many steps take, while the last stones land.
pub const summit_rest = 14.0

// June goes slowly enough to follow one hiker, and the other months hurry by.
const hiking_seconds: List<F64> = [7.0, 4.0, 3.5, 3.5]
pub const storm_seconds = 2.0

// `hiking` and then `storm` go from 0 to 1 in the course of each month.
pub data Day { month: Int, hiking: F64, storm: F64 }

// Returns none once the season is over.
pub fn day_at(seconds: F64) -> Day? {
  var left = seconds
  for month, hiking in hiking_seconds {
    if left < hiking + storm_seconds {
      return Day {
        month,
        hiking: min(left / hiking, 1.0),
        storm: max(left - hiking, 0.0) / storm_seconds,
      }
    }

    left -= hiking + storm_seconds
  }

  none
}

// How many storms have done their damage, which shows from halfway through each one.
pub fn Day.storms_past(self) -> Int {
  if @storm < 0.5 { @month } else { @month + 1 }
}

expect hiking_seconds.size == season.month_names.size
expect day_at(3.5) == Day { month: 0, hiking: 0.5, storm: 0.0 }
expect day_at(14.5) == Day { month: 1, hiking: 1.0, storm: 0.75 }
expect day_at(26.0) is none

expect [0.0, 0.49, 0.5].map(storm => Day { month: 1, hiking: 1.0, storm }.storms_past())
  == [1, 1, 2]
