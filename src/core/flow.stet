// The gas that one source delivers in each hour of a gas day.
import ./calendar { HourCount }
import ./units { Dth }

pub type Flow { pub readonly hourly: List<Dth>, pub readonly total: Dth }
  claim @total == @hourly.sum()

pub fn Flow.new(hours: HourCount) -> Flow { Flow { hourly: List.filled(hours, 0), total: 0 } }

// Returns the gas that has flowed by the start of an hour.
pub fn Flow.before(self, hour: Size) -> Dth {
  require hour <= @hourly.size

  @hourly[..hour].sum()
}

// Sets the day's total. What hasn't flowed by `first_hour` is spread evenly over the other hours.
pub fn Flow.revised(self, first_hour: Size, total: Dth) -> Flow {
  require first_hour < @hourly.size, total >= @before(first_hour)
  claim result.hourly.size == @hourly.size and result.total == total
  claim result.hourly[..first_hour] == @hourly[..first_hour]

  rest = spread(total - @before(first_hour), @hourly.size - first_hour)
  Flow { hourly: @hourly[..first_hour] + rest, total }
}

fn spread(amount: Dth, hours: Size) -> List<Dth> {
  require hours > 0
  claim result.size == hours and result.sum() == amount

  var shares = List<Dth>(), left: Dth = amount
  for hour in 0..hours - 1 {
    invariant shares.size == hour and shares.sum() + left == amount

    share = left.ceil_div(hours - hour)
    shares.push(share)
    left -= share
  }

  shares.push(left)
  shares
}
