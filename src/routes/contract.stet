// The part of the contract that holds for its whole life: the calendar, and where the books begin.
import error
import json { Json }
import sql { Row }
import time { Date, TimeOfDay }
import tzdata
import server/db { Tx }
import server/http { SignedIn }
import server/row
import server/row_ids
import server/verbs { Verbs }
import ../access { Scheduler }
import ../core/calendar { Calendar, GasDate, GasDay }
import ../core/units { Imbalance }

pub fn add_routes(edit router: http.Router<Text>) {
  router.query("GET /contract", show_contract)
  router.change("PUT /contract", set_contract)
}

pub data Contract is Json, Row {
  time_zone: Text,
  day_starts_at: TimeOfDay,
  first_day: GasDate,
  opening_imbalance_dth: Imbalance,
}

// The contract is never deleted, so a repeated request may always be shown its text.
Contract is row_ids.Searchable { skip time_zone }

pub fn load(edit tx: Tx) -> Contract {
  find(edit tx) else fail error.conflict("Enter the contract first.", code: "no_contract")
}

pub fn find(edit tx: Tx) -> Contract? { tx.one<Contract>("select * from {access.contracts()}") }

fn Contract.try_calendar(self) -> Calendar? {
  Calendar.of(try tzdata.load(@time_zone), @day_starts_at, @first_day)
}

pub fn Contract.calendar(self) -> Calendar {
  @try_calendar() else panic("the zone was checked when the contract was saved")
}

pub fn Contract.day(self, date: GasDate) -> GasDay {
  if date < @first_day {
    fail error.not_found("That's before the contract's first day.")
  }

  @calendar().day(date)
}

// Returns the gas day that's under way, or the first if the contract hasn't begun.
pub fn Contract.current_day(self, now: Moment) -> Date {
  today = @calendar().date_at(now)
  if today < @first_day { @first_day } else { today }
}

fn show_contract(_: SignedIn<Text>, edit tx: Tx) -> Contract { error.found(find(edit tx)) }

fn set_contract(scheduler: Scheduler, edit tx: Tx, new: Contract) -> Contract {
  _ = error.check_field(
    "time_zone",
    new.try_calendar(),
    "must be an IANA zone whose clocks only move by an hour",
  )

  contracts = access.contracts_for(scheduler)
  if find(edit tx) is some(current) {
    // Entries are kept by day and hour, so another calendar would move them in time.
    if Contract { ..copy current, opening_imbalance_dth: new.opening_imbalance_dth } != new
        and has_entries(edit tx) {
      fail error.conflict(
        "Only the opening imbalance can change once days have entries.",
        code: "calendar_fixed",
      )
    }

    tx.execute("""
      update {contracts}
      set time_zone = {new.time_zone}, day_starts_at = {new.day_starts_at},
        first_day = {new.first_day}, opening_imbalance_dth = {new.opening_imbalance_dth}
      """)
  } else {
    tx.insert(contracts, new)
  }

  new
}

fn has_entries(edit tx: Tx) -> Bool {
  row.required(tx.one<Bool>("""
    select exists (select 1 from {access.plans()}) or exists (select 1 from {access.readings()})
      or exists (select 1 from {access.orders()})
      or exists (select 1 from {access.settlements()})
    """))
}
