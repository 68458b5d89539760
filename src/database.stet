// The tables.
import server/db
import server/db_rules
import server/idempotency_sql

pub type Migrations {}

// At startup the server runs any of these that it hasn't run before. To change a table, add a step
// at the end, and never edit one that has run.
pub Migrations is db.Schema {
  steps = [
    // Another app has another id, so neither starts on the other's database.
    db.app_id("b7f51cf889ba3c44"),
    idempotency_sql.create_table,
    db.step(
      "create_account",
      """
        create table account (
          id bigserial primary key,
          name text not null,
          role text not null,
          token_hash bytea unique);
        insert into account (name, role) values ('admin', 'dispatcher')
        """,
    ),
    db.step(
      "create_truck",
      """
        create table truck (
          id bigserial primary key,
          name text not null unique,
          capacity numeric(9, 3) not null check (capacity > 0),
          is_in_service boolean not null default true)
        """,
    ),
    db.step(
      "add_tank_to_truck",
      """
        alter table truck
          add volume numeric(9, 3) not null default 0,
          add mixture_parts bigint not null default 0,
          add mixture_whole bigint not null default 1,
          add loaded numeric(18, 3) not null default 0,
          add sprayed numeric(18, 3) not null default 0,
          add drained numeric(18, 3) not null default 0,
          add corrections numeric(18, 3) not null default 0,
          add constraint fluid_fits check (volume between 0 and capacity),
          add constraint concentrate_adds_up check (
            (loaded - sprayed - drained - corrections) * 1000
              = div(volume * 1000 * mixture_parts, mixture_whole))
        """,
    ),
    db.step(
      "create_entry",
      """
        create table entry (
          id bigserial primary key,
          truck_id bigint not null references truck,
          kind text not null,
          liters numeric(9, 3),
          concentrate numeric(9, 3) not null,
          recorded_at timestamptz not null default now(),
          recorded_by bigint not null references account,
          capacity numeric(9, 3) not null,
          volume numeric(9, 3) not null,
          mixture_parts bigint not null,
          mixture_whole bigint not null,
          loaded numeric(18, 3) not null,
          sprayed numeric(18, 3) not null,
          drained numeric(18, 3) not null,
          corrections numeric(18, 3) not null);
        create index entry_by_truck on entry (truck_id, id)
        """,
    ),
    db.step("add_is_void", "alter table entry add is_void boolean not null default false"),
    db_rules.always(
      "books_match_the_log",
      "truck",
      """
        loaded = (select coalesce(sum(concentrate), 0) from entry
          where truck_id = truck.id and kind = 'load' and not is_void)
        and sprayed = (select coalesce(sum(concentrate), 0) from entry
          where truck_id = truck.id and kind = 'spray' and not is_void)
        and drained = (select coalesce(sum(concentrate), 0) from entry
          where truck_id = truck.id and kind = 'drain' and not is_void)
        and corrections = (select coalesce(sum(concentrate), 0) from entry
          where truck_id = truck.id and kind = 'reading' and not is_void)
        """,
    ),
    db.step(
      "create_band_and_forecast",
      """
        create table band (
          from_celsius numeric(4, 1) primary key,
          below_celsius numeric(4, 1) not null,
          min_percent numeric(4, 1) not null,
          max_percent numeric(4, 1) not null,
          exclude using gist (numrange(from_celsius, below_celsius) with &&));
        create table forecast_period (
          starts_at timestamptz primary key,
          ends_at timestamptz not null,
          celsius numeric(4, 1) not null,
          weather text not null,
          exclude using gist (tstzrange(starts_at, ends_at) with &&))
        """,
    ),
    db.step(
      "create_departure",
      """
        create table departure (
          id bigserial primary key,
          flight text not null,
          size text not null,
          departs_at timestamptz not null,
          is_canceled boolean not null default false,
          unique (flight, departs_at));
        create index departure_by_time on departure (departs_at, id)
        """,
    ),
    db.step(
      "add_sprays",
      """
        alter table departure add round bigint not null default 1;
        alter table entry
          add departure_id bigint references departure,
          add round bigint,
          add size text,
          add weather text,
          add is_partial boolean,
          add is_out_of_range boolean,
          add constraint spray_has_departure check (
            num_nonnulls(departure_id, round, size, is_partial)
              = case when kind = 'spray' then 4 else 0 end);
        create index entry_by_departure on entry (departure_id, round)
        """,
    ),
    db.step(
      "create_airport",
      """
        create table airport (
          id boolean primary key default true check (id),
          refill_bays integer not null,
          refill_minutes integer not null,
          spray_minutes integer not null,
          window_minutes integer not null);
        insert into airport (refill_bays, refill_minutes, spray_minutes, window_minutes)
        values (1, 20, 10, 30)
        """,
    ),
    db.step(
      "add_check_in",
      """
        alter table truck
          add checked_in_at timestamptz,
          add target_percent numeric(4, 1),
          add constraint visit_has_target check ((checked_in_at is null) = (target_percent is null))
        """,
    ),
    db.step("index_recent_sprays", "create index entry_by_weather on entry (size, weather, id)"),
    // Does what rounds.recheck_every_flight does, for flights that were sprayed before it existed.
    db.step(
      "restart_unsuited_flights",
      """
        update departure set round = round + 1
        where departs_at > now() and exists (
          select 1 from entry spray, forecast_period
          where spray.departure_id = departure.id and spray.round = departure.round
            and not spray.is_void
            and starts_at <= departure.departs_at and departure.departs_at < ends_at
            and not exists (
              select 1 from entry bad
              where bad.departure_id = spray.departure_id and bad.round = spray.round
                and bad.id >= spray.id and bad.is_out_of_range and not bad.is_void)
            and not exists (
              select 1 from band
              where from_celsius <= celsius and celsius < below_celsius
                and spray.mixture_parts * 100
                  between min_percent * spray.mixture_whole and max_percent * spray.mixture_whole))
        """,
    ),
    db.step(
      "create_spray_order",
      """
        create table spray_order (
          id bigserial primary key,
          departure_id bigint not null references departure,
          truck_id bigint not null references truck,
          liters numeric(9, 3) not null check (liters > 0),
          starts_at timestamptz not null,
          ends_at timestamptz not null,
          round bigint not null,
          size text not null,
          departs_at timestamptz not null,
          last_entry_id bigint not null,
          last_order_id bigint not null,
          outcome text check (outcome in ('done', 'withdrawn')),
          done_by bigint unique references entry,
          done_at timestamptz,
          constraint done_by_a_spray check (
            num_nonnulls(done_by, done_at) = case when outcome = 'done' then 2 else 0 end));
        create unique index one_order_for_each_share on spray_order (departure_id, truck_id)
          where outcome is null;
        create index order_by_departure on spray_order (departure_id);
        create index order_by_time on spray_order (starts_at, id);
        create index order_by_truck on spray_order (truck_id, done_at)
        """,
    ),
    db.step(
      "add_relied_on",
      "alter table spray_order add relied_on bigint[] not null default array[]::bigint[]",
    ),
    // The log doesn't say when an entry was voided. So a void spray is taken to have counted at a
    // later dispatch, unless it would have finished the flight or its truck had moved on by then.
    db.step(
      "fill_relied_on",
      """
        update spray_order set relied_on = found.sprays
        from (
          select given.id, array_agg(spray.id) as sprays
          from spray_order given join entry spray using (departure_id, round)
          where spray.id <= given.last_entry_id and spray.is_partial
            and spray.is_out_of_range is not true
            and not exists (
              select 1 from entry bad
              where bad.departure_id = spray.departure_id and bad.round = spray.round
                and bad.id between spray.id and given.last_entry_id
                and bad.is_out_of_range and not bad.is_void)
            and not (spray.is_void and exists (
              select 1 from entry later
              where later.truck_id = spray.truck_id and not later.is_void
                and later.id between spray.id and given.last_entry_id))
          group by given.id) found
        where found.id = spray_order.id
        """,
    ),
    db.step("add_weather_to_order", "alter table spray_order add weather text"),
  ]
}
