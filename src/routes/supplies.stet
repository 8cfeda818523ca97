// Loads days' supplies from their orders and settlements. An order supplies what's confirmed, or
// what's ordered until then.
import sql { Row }
import time { Date }
import server/db { Tx }
import ../access
import ../core/schedule { Supply }

// This is null until there's a confirmation, as the other two confirmed quantities are. The column
// itself holds 0 until then.
pub const confirmed_injection: Sql = "case status when 'confirmed' then confirmed_injection_dth end"

const supply_columns: Sql = """
  coalesce(confirmed_pipeline_dth, pipeline_dth) as pipeline_dth,
  coalesce(confirmed_storage_dth, storage_dth) as storage_dth,
  coalesce({confirmed_injection}, injection_dth) as injection_dth
  """

data DaySupply is Row { day: Date, supply: Supply }

fn by_day(rows: [DaySupply]) -> Map<Date, Supply> { Map.of(rows, row => (row.day, row.supply)) }

// A day's expected supply takes its pending order as confirmed in full.
pub type Counting = confirmed | expected

pub fn ordered_through(edit tx: Tx, last: Date, counting: Counting) -> Map<Date, Supply> {
  counts_pending = counting is :expected
  by_day(tx.all<DaySupply>("""
    select distinct on (day) day, {supply_columns} from {access.orders()}
    where day <= {last} and (status = 'confirmed' or (status = 'pending' and {counts_pending}))
    order by day, id desc
    """))
}

pub fn settled_between(edit tx: Tx, first: Date, last: Date) -> Map<Date, Supply> {
  by_day(
    tx.all<DaySupply>("select * from {access.settlements()} where day between {first} and {last}")
  )
}

pub type Status = pending | confirmed | settled
pub Status is Row

pub data Latest is Row { day: Date, status: Status, supply: Supply }

// Returns every day's pending order, last confirmation and settlement, in order of day.
pub fn latest_of_each_status(edit tx: Tx) -> List<Latest> {
  tx.all<Latest>("""
    (select distinct on (day, status) day, status, {supply_columns}
    from {access.orders()} where status <> 'replaced' order by day, status, id desc)
    union all
    select day, 'settled', pipeline_dth, storage_dth, injection_dth from {access.settlements()}
    order by day
    """)
}
