// A cycle is one of the pipeline's chances to order for a gas day. It has a deadline, and a time
// from which the order's gas flows.
import json { Json }
import time { Date, TimeOfDay }
import ./calendar { Calendar, GasDay, days_after }

pub type CycleName = Text where 1 <= it.char_count() <= 40
pub type DayOffset = Int where -7 <= it <= 1

// A local time, on the date that's `day` days after the one on which the gas day begins.
pub data CycleTime { day: DayOffset, at: TimeOfDay }
pub CycleTime is Ordered

pub fn CycleTime.on(self, calendar: Calendar, date: Date) -> Moment {
  calendar.moment(days_after(date, @day), @at)
}

pub data Cycle is Json { name: CycleName, deadline: CycleTime, flows_from: CycleTime }

// Each cycle has its own name, closes before its gas flows, and follows the one before it.
pub fn are_in_order(cycles: [Cycle]) -> Bool {
  claim if result {
    every at, cycle in cycles {
      every earlier in 0..at { cycles[earlier].name != cycle.name }
    }
  }

  for at, cycle in cycles {
    if cycle.flows_from < cycle.deadline { return false }
    for earlier in cycles[..at] {
      if earlier.name == cycle.name { return false }
      if earlier.deadline >= cycle.deadline or earlier.flows_from > cycle.flows_from {
        return false
      }
    }
  }

  true
}

pub type Hour = Int where 0 <= it < 25

// A cycle of one gas day. An order that's placed in it changes the hours from `first_hour` on.
pub data Window { cycle: CycleName, deadline: Moment, first_hour: Hour }

// Returns none if the cycle is too late to change any whole hour of the day.
pub fn Cycle.window(self, calendar: Calendar, day: GasDay) -> Window? {
  claim if result is some(window) { is_ahead_of_its_gas(window, day) }

  deadline = @deadline.on(calendar, day.date)

  // A deadline that the clocks skip is moved later, perhaps past `flows_from`.
  flows_from = max(@flows_from.on(calendar, day.date), deadline)
  for first_hour in 0..day.hours {
    if day.hour_start(first_hour) >= flows_from {
      return Window { cycle: @name, deadline, first_hour }
    }
  }

  none
}

pub spec fn is_ahead_of_its_gas(window: Window, day: GasDay) -> Bool {
  window.first_hour < day.hours and window.deadline <= day.hour_start(window.first_hour)
}

pub fn Cycle.has_passed(self, calendar: Calendar, date: Date, now: Moment) -> Bool {
  now >= @deadline.on(calendar, date)
}
