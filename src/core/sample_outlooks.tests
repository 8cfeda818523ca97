// Outlooks that several modules' tests share.
import ./calendar { days_after }
import ./outlook { Day, Outlook }
import ./samples { central, date, moment, supply, usual_terms }
import ./schedule { Schedule }
import ./terms { Terms }

// Takes each day's confirmed pipeline gas and burn, from 2027-03-02, at a local time on that date.
pub fn outlook_at(
  time: Str,
  days: [(Int, Int)],
  storage: Size = 0,
  day_terms: Terms = usual_terms(),
) -> Outlook {
  now = moment("2027-03-02T{time}:00-06:00")
  var built = Outlook { opening: 0, available_storage: storage, days: [] }
  for at, (confirmed, burn) in days {
    var current = Schedule.new(central().day(days_after(date("2027-03-02"), at)))
    current.confirm(0, supply(confirmed), supply(confirmed))
    built.days.push(Day.of(current, day_terms, burn, central(), now))
  }

  built
}
