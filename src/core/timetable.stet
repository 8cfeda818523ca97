// One gas day's deadlines, as they stand at a moment: which have passed, which cycle is open, and
// whether a pending order can still be replaced.
import ./calendar { Calendar, GasDay }
import ./cycles { Cycle, Window }

pub data Timetable {
  cycles: [Cycle],
  calendar: read Calendar,
  day: GasDay,
  is_settled: Bool,
  now: Moment,
}

// A deadline has passed from its very moment. A settled day has ended, even if the clock has since
// been set back, so its deadlines up to that end have passed too.
pub fn Timetable.has_passed(self, deadline: Moment) -> Bool {
  @now >= deadline or (@is_settled and deadline <= @day.hour_start(@day.hours))
}

// Returns none if the day has no cycle of that name.
pub fn Timetable.deadline_of(self, name: Str) -> Moment? {
  cycle = try @cycles.first_where(each => each.name == name)
  cycle.deadline.on(@calendar, @day.date)
}

// Returns the cycle with the next deadline, of those that can still change the day.
pub fn Timetable.open_window(self) -> Window? {
  claim if result is some(window) {
    @now < window.deadline and cycles.is_ahead_of_its_gas(window, @day)
  }

  claim if result is some(window) {
    any cycle in @cycles {
      cycle.name == window.cycle and not cycle.has_passed(@calendar, @day.date, @now)
    }
  }

  claim if @is_settled { result is none }

  for cycle in @cycles {
    window = cycle.window(@calendar, @day) else continue
    if not @has_passed(window.deadline) { return window }
  }

  none
}

// Takes a pending order's cycle and deadline, and returns none if the order can't be replaced now.
// New terms may have dropped that cycle or closed it early, but can't give the order longer.
pub fn Timetable.replaceable_until(self, cycle: Str, deadline: Moment) -> Moment? {
  until = min(deadline, try @deadline_of(cycle))
  if @has_passed(until) { none } else { until }
}

// A day whose pending order can't be replaced has to wait for its confirmation. It's then offered
// `next_deadline`, if a cycle remains.
pub type Standing = replaceable(until: Moment) | waiting(next_deadline: Moment?)

// Takes a pending order's cycle and deadline. To replace the order, a cycle has to be open too.
pub fn Timetable.standing(self, cycle: Str, deadline: Moment) -> Standing {
  window = @open_window() else return :waiting(none)
  until = @replaceable_until(cycle, deadline) else return :waiting(window.deadline)
  :replaceable(min(until, window.deadline))
}
