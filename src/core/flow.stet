// The gas that one source delivers in each hour of a gas day.
import ./calendar { HourCount }
import ./units { Dth }

pub type Flow { pub readonly hourly: List<Dth>, pub readonly total: Dth }
  claim @total == @hourly.sum()

pub fn Flow.new(hours: HourCount) -> Flow { Flow { hourly: List.filled(hours, 0), total: 0 } }

// Returns the gas that has flowed by the start of an hour.
pub fn Flow.before(self, hour: Size) -> Dth {
  require hour <= @hourly.size

  @hourly[..hour].sum()
}

// Sets the day's total. What hasn't flowed by `first_hour` is spread evenly over the other hours.
pub fn Flow.revised(self, first_hour: Size, total: Dth) -> Flow {
  require first_hour < @hourly.size, total >= @before(first_hour)
  claim result.hourly.size == @hourly.size and result.total == total
  claim result.hourly[..first_hour] == @hourly[..first_hour]
  claim result.hourly == respread(@hourly, first_hour, total)

  rest = spread(total - @before(first_hour), @hourly.size - first_hour)
  Flow { hourly: @hourly[..first_hour] + rest, total }
}

fn spread(amount: Dth, hours: Size) -> List<Dth> {
  require hours > 0
  claim result.size == hours and result.sum() == amount
  claim every hour, dth in result { dth == even_share(amount, hours, hour) }

  var shares = List<Dth>(), left: Dth = amount
  for hour in 0..hours - 1 {
    invariant shares.size == hour and shares.sum() + left == amount
    invariant left == (hours - hour) * (amount / hours) + max(amount % hours - hour, 0)
    invariant every done, dth in shares { dth == even_share(amount, hours, done) }

    share = left.ceil_div(hours - hour)
    shares.push(share)
    left -= share
  }

  shares.push(left)
  shares
}

pub spec fn respread(hourly: [Int], first_hour: Int, total: Int) -> [Int] {
  claim result.size == hourly.size
  claim every hour in 0..min(first_hour, hourly.size) { result[hour] == hourly[hour] }

  if not (0 <= first_hour < hourly.size) { return hourly }
  (flowed, hours_left) = (hourly[..first_hour], hourly.size - first_hour)
  flowed + range_list(0, hours_left).map(hour => even_share(total - flowed.sum(), hours_left, hour))
}

// The odd dekatherms go first.
pub spec fn even_share(amount: Int, hours: Int, hour: Int) -> Int {
  if hours <= 0 { return 0 }
  amount / hours + if hour < amount % hours { 1 } else { 0 }
}
