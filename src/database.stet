// The tables, and the rules that the database keeps whichever route writes to them.
import server/db
import server/db_rules
import server/idempotency_sql

pub type Migrations {}

// At startup the server runs any of these that it hasn't run before. To change a table, add a step
// at the end, and never edit one that has run.
pub Migrations is db.Schema {
  steps = [
    // Another app has another id, so neither starts on the other's database. Only change it if you
    // copy this project to begin a new app.
    db.app_id("f9ba461e2824db4e"),
    idempotency_sql.create_table,
    db.step(
      "create_account",
      """
        create table account (
          id bigserial primary key,
          name text not null,
          role text not null,
          token_hash bytea unique);
        insert into account (name, role) values ('admin', 'admin')
        """,
    ),
    db.step(
      "create_heat_content",
      """
        create table heat_content (
          from_day date primary key,
          btu_per_scf numeric(7, 3) not null check (btu_per_scf > 0))
        """,
    ),
    db.step(
      "create_contract",
      """
        create table contract (
          is_only_row boolean primary key default true check (is_only_row),
          time_zone text not null,
          day_starts_at time not null,
          first_day date not null,
          opening_imbalance_dth bigint not null)
        """,
    ),
    db.step(
      "create_terms",
      """
        create table terms (from_day date primary key, content jsonb not null)
        """,
    ),
    db.step(
      "create_plan",
      """
        create table plan (
          day date primary key,
          btu_per_kwh integer not null check (btu_per_kwh > 0),
          hourly_mwh numeric(8, 3)[] not null check (cardinality(hourly_mwh) between 23 and 25))
        """,
    ),
    db.step(
      "create_reading",
      """
        create table reading (
          day date not null,
          hour integer not null check (hour between 1 and 25),
          volume_mcf numeric(9, 3) not null check (volume_mcf >= 0),
          primary key (day, hour))
        """,
    ),
    db.step(
      "create_gas_order",
      """
        create table gas_order (
          id bigserial primary key,
          day date not null,
          cycle text not null,
          placed_at timestamptz not null,
          deadline timestamptz not null,
          flows_from timestamptz not null,
          pipeline_dth bigint not null check (pipeline_dth >= 0),
          storage_dth bigint not null check (storage_dth >= 0),
          status text not null default 'pending'
            check (status in ('pending', 'confirmed', 'replaced')),
          confirmed_pipeline_dth bigint check (confirmed_pipeline_dth >= 0),
          confirmed_storage_dth bigint check (confirmed_storage_dth >= 0),
          constraint placed_in_time check (placed_at < deadline and deadline <= flows_from),
          check ((status = 'confirmed') = (confirmed_pipeline_dth is not null)),
          check ((status = 'confirmed') = (confirmed_storage_dth is not null)));
        create index gas_order_by_day on gas_order (day, id);
        create unique index one_pending_order on gas_order (day) where status = 'pending'
        """,
    ),
    db.step(
      "create_storage_adjustment",
      """
        create table storage_adjustment (
          id bigserial primary key,
          entered_at timestamptz not null default now(),
          dth bigint not null)
        """,
    ),
    // The next rule is about all of storage, and has to be stated of some row.
    db.step(
      "create_storage",
      """
        create table storage (is_only_row boolean primary key default true check (is_only_row));
        insert into storage default values
        """,
    ),
    db_rules.on_delete("storage_stays", "storage", "false"),
    // A day holds the larger of its pending order and its last confirmation. Joining gas_order to
    // itself here would check the whole table again for each row that a transaction writes.
    db_rules.always(
      "storage_is_not_overdrawn",
      "storage",
      """
        (select coalesce(sum(dth), 0) from storage_adjustment) >= (
          select coalesce(sum(held.dth), 0) from (
            select greatest(
              max(storage_dth) filter (where status = 'pending'),
              (array_agg(confirmed_storage_dth order by id desc)
                filter (where status = 'confirmed'))[1]) as dth
            from gas_order group by day) held)
        """,
      message: "Storage has too little gas for that.",
    ),
    // A day's hourly flows are rebuilt from its orders, so rewriting one could change gas that has
    // flowed.
    db_rules.on_delete("order_stays", "gas_order", "false"),
    db_rules.on_update(
      "order_is_fixed",
      "gas_order",
      """
        new.id = old.id and new.day = old.day and new.cycle = old.cycle
          and new.placed_at = old.placed_at and new.deadline = old.deadline
          and new.flows_from = old.flows_from
          and new.pipeline_dth = old.pipeline_dth and new.storage_dth = old.storage_dth
          and (new.status = old.status or old.status = 'pending')
        """,
    ),
    db_rules.on_update(
      "corrected_before_it_flows",
      "gas_order",
      """
        old.status <> 'confirmed' or now() < old.flows_from
          or (new.confirmed_pipeline_dth = old.confirmed_pipeline_dth
            and new.confirmed_storage_dth = old.confirmed_storage_dth)
        """,
      message: "That order's gas has begun to flow.",
    ),
    db_rules.on_update(
      "only_the_latest_is_confirmed",
      "gas_order",
      """
        not exists (select 1 from gas_order later where later.day = old.day and later.id > old.id)
          or (new.confirmed_pipeline_dth is not distinct from old.confirmed_pipeline_dth
            and new.confirmed_storage_dth is not distinct from old.confirmed_storage_dth)
        """,
      message: "A later order has been placed for that day.",
    ),
    db.step(
      "create_settlement",
      """
        create table settlement (
          day date primary key,
          pipeline_dth bigint not null check (pipeline_dth >= 0),
          storage_dth bigint not null check (storage_dth >= 0))
        """,
    ),
    // This takes over from storage_is_not_overdrawn. A settled day holds its settlement instead.
    db_rules.always(
      "storage_covers_every_day",
      "storage",
      """
        (select coalesce(sum(dth), 0) from storage_adjustment) >= (
          select coalesce(sum(held.dth), 0) from (
            select coalesce(
              max(taken.dth) filter (where taken.status = 'settled'),
              greatest(
                max(taken.dth) filter (where taken.status = 'pending'),
                (array_agg(taken.dth order by taken.id desc)
                  filter (where taken.status = 'confirmed'))[1])) as dth
            from (
              select day, id, status, coalesce(confirmed_storage_dth, storage_dth) as dth
              from gas_order
              union all select day, 0, 'settled', storage_dth from settlement) taken
            group by taken.day) held)
        """,
      message: "Storage has too little gas for that.",
    ),
    db_rules.drop("storage_is_not_overdrawn"),
    // The confirmed quantity isn't null like the other two, so that old rows and imports can leave
    // it out. An older build would count injected gas as still in the pipeline.
    db.step(
      "add_order_injection",
      """
        alter table gas_order
          add column injection_dth bigint not null default 0 check (injection_dth >= 0),
          add column confirmed_injection_dth bigint not null default 0
            check (confirmed_injection_dth >= 0),
          add check (status = 'confirmed' or confirmed_injection_dth = 0)
        """,
    ).block_rollback(),
    db.step(
      "add_settlement_injection",
      """
        alter table settlement
          add column injection_dth bigint not null default 0 check (injection_dth >= 0)
        """,
    ),
    db_rules.on_update("injection_is_fixed", "gas_order", "new.injection_dth = old.injection_dth"),
    db_rules.on_update(
      "injection_corrected_before_it_flows",
      "gas_order",
      """
        old.status <> 'confirmed' or now() < old.flows_from
          or new.confirmed_injection_dth = old.confirmed_injection_dth
        """,
      message: "That order's gas has begun to flow.",
    ),
    db_rules.on_update(
      "only_the_latest_injection_is_confirmed",
      "gas_order",
      """
        not exists (select 1 from gas_order later where later.day = old.day and later.id > old.id)
          or new.confirmed_injection_dth = old.confirmed_injection_dth
        """,
      message: "A later order has been placed for that day.",
    ),
    // A rule can't read the clock, so the server writes the gas day that's under way whenever it
    // changes storage. A date that has fallen behind only makes the rules stricter.
    db.step("add_storage_today", "alter table storage add column today date"),
    // This takes over from storage_covers_every_day. A finished day adds its injection.
    db_rules.always(
      "storage_has_the_gas",
      "storage",
      """
        (select coalesce(sum(dth), 0) from storage_adjustment) >= (
          select coalesce(sum(case
            when days.settled_net is not null then days.settled_net
            when days.day < storage.today and days.pending is null then days.confirmed_net
            else greatest(days.pending, days.confirmed) end), 0)
          from (
            select moved.day,
              max(moved.net) filter (where moved.status = 'settled') as settled_net,
              max(moved.dth) filter (where moved.status = 'pending') as pending,
              (array_agg(moved.dth order by moved.id desc)
                filter (where moved.status = 'confirmed'))[1] as confirmed,
              (array_agg(moved.net order by moved.id desc)
                filter (where moved.status = 'confirmed'))[1] as confirmed_net
            from (
              select day, id, status, coalesce(confirmed_storage_dth, storage_dth) as dth,
                confirmed_storage_dth - confirmed_injection_dth as net
              from gas_order
              union all
              select day, 0, 'settled', storage_dth, storage_dth - injection_dth
              from settlement) moved
            group by moved.day) days)
        """,
      message: "Storage has too little gas for that.",
    ),
    db_rules.drop("storage_covers_every_day"),
    db.step(
      "add_storage_capacity",
      "alter table storage add column capacity_dth bigint check (capacity_dth >= 0)",
    ),
    // This is storage_has_the_gas, with injections and withdrawals in each other's places.
    db_rules.always(
      "storage_has_the_room",
      "storage",
      """
        storage.capacity_dth is null
        or storage.capacity_dth - (select coalesce(sum(dth), 0) from storage_adjustment) >= (
          select coalesce(sum(case
            when days.settled_net is not null then days.settled_net
            when days.day < storage.today and days.pending is null then days.confirmed_net
            else greatest(days.pending, days.confirmed) end), 0)
          from (
            select moved.day,
              max(moved.net) filter (where moved.status = 'settled') as settled_net,
              max(moved.ordered) filter (where moved.status = 'pending') as pending,
              (array_agg(moved.confirmed order by moved.id desc)
                filter (where moved.status = 'confirmed'))[1] as confirmed,
              (array_agg(moved.net order by moved.id desc)
                filter (where moved.status = 'confirmed'))[1] as confirmed_net
            from (
              select day, id, status, injection_dth as ordered,
                confirmed_injection_dth as confirmed,
                confirmed_injection_dth - confirmed_storage_dth as net
              from gas_order
              union all
              select day, 0, 'settled', 0, 0, injection_dth - storage_dth from settlement) moved
            group by moved.day) days)
        """,
      message: "Storage has too little room for that.",
    ),
    db.step(
      "add_order_stock",
      """
        alter table gas_order
          add column stock_dth bigint not null default 0,
          add constraint stock_is_injected check (stock_dth between 0 and injection_dth)
        """,
    ),
    db_rules.on_update("stock_is_fixed", "gas_order", "new.stock_dth = old.stock_dth"),
  ]
}
