// The tables, and the rules that the database keeps whichever route writes to them.
import server/db
import server/db_rules
import server/idempotency_sql

pub type Migrations {}

// At startup the server runs any of these that it hasn't run before. To change a table, add a step
// at the end, and never edit one that has run.
pub Migrations is db.Schema {
  steps = [
    // Another app has another id, so neither starts on the other's database. Only change it if you
    // copy this project to begin a new app.
    db.app_id("92d5771ddbad35a5"),
    idempotency_sql.create_table,
    db.step(
      "create_account",
      """
        create table account (
          id bigserial primary key,
          name text not null,
          role text not null,
          token_hash bytea unique);
        insert into account (name, role) values ('admin', 'engineer')
        """,
    ),
    db.step(
      "create_pit",
      """
        create table pit (
          id bigserial primary key,
          name text not null unique,
          chainage_m integer not null check (chainage_m >= 0),
          track_m integer not null check (track_m >= 0),
          approved_from date)
        """,
    ),
    db.step(
      "create_stretch",
      """
        create table stretch (
          id bigserial primary key,
          name text not null unique,
          from_m integer not null check (from_m >= 0),
          to_m integer not null check (to_m > from_m),
          ordered_m3 numeric(10, 2) not null check (ordered_m3 >= 0),
          constraint stretches_are_apart exclude using gist (int4range(from_m, to_m) with &&))
        """,
    ),
    db.step(
      "create_pit_closure",
      """
        create table pit_closure (
          id bigserial primary key,
          pit_id bigint not null references pit,
          first_day date not null,
          last_day date check (last_day >= first_day))
        """,
    ),
    db.step(
      "create_pit_authorization",
      """
        create table pit_authorization (
          id bigserial primary key,
          pit_id bigint not null references pit,
          stretch_id bigint not null references stretch,
          first_day date not null,
          last_day date not null check (last_day >= first_day),
          reason text not null,
          granted_by bigint not null references account,
          withdrawn_by bigint references account)
        """,
    ),
    db.step(
      "create_fleet",
      """
        create table trucker (id bigserial primary key, name text not null unique);
        create table truck (
          id bigserial primary key,
          plate text not null,
          plate_key bytea not null unique,
          trucker_id bigint not null references trucker,
          capacity_m3 numeric(5, 2) not null check (capacity_m3 > 0))
        """,
    ),
    db.step(
      "create_rate",
      """
        create table rate (
          first_day date primary key,
          per_load_kes numeric(9, 2) not null check (per_load_kes >= 0),
          per_km_kes numeric(9, 2) not null check (per_km_kes >= 0))
        """,
    ),
    db.step(
      "create_ticket",
      """
        create table ticket (
          id bigserial primary key,
          serial text not null,
          plate text not null,
          pit_id bigint not null references pit,
          left_at timestamptz not null,
          entered_by bigint not null references account,
          entered_at timestamptz not null default now(),
          voided_by bigint references account,
          void_reason text check ((void_reason is null) = (voided_by is null)));
        create unique index ticket_entered_once on ticket (pit_id, serial) where voided_by is null
        """,
    ),
    db.step(
      "create_receipt",
      """
        create table receipt (
          id bigserial primary key,
          serial text not null,
          plate text not null,
          chainage_m integer not null check (chainage_m >= 0),
          tipped_at timestamptz not null,
          entered_by bigint not null references account,
          entered_at timestamptz not null default now(),
          voided_by bigint references account,
          void_reason text check ((void_reason is null) = (voided_by is null)));
        create unique index receipt_entered_once on receipt (serial) where voided_by is null
        """,
    ),
    db.step(
      "create_hand_pair",
      """
        create table hand_pair (
          id bigserial primary key,
          ticket_id bigint not null unique references ticket,
          receipt_id bigint not null unique references receipt,
          truck_id bigint not null references truck,
          reason text not null,
          ruled_by bigint not null references account)
        """,
    ),
    db_rules.on_update(
      "hand_paired_ticket_is_kept",
      "ticket",
      "not exists (select 1 from hand_pair where ticket_id = old.id)",
      message: "That ticket is paired by hand.",
    ),
    db_rules.on_update(
      "hand_paired_receipt_is_kept",
      "receipt",
      "not exists (select 1 from hand_pair where receipt_id = old.id)",
      message: "That receipt is paired by hand.",
    ),
    db.step(
      "create_sheet",
      """
        create table sheet (
          id bigserial primary key,
          trucker_id bigint not null references trucker,
          trucker_name text not null,
          through date not null,
          total_kes numeric(18, 2) not null,
          issued_by bigint not null references account,
          issued_at timestamptz not null default now(),
          unique (id, trucker_id))
        """,
    ),
    // The truck's id is compared as a range, so that Postgres needs no extension for this index.
    db.step(
      "create_paid_load",
      """
        create table paid_load (
          ticket_id bigint primary key references ticket,
          receipt_id bigint not null unique references receipt,
          truck_id bigint not null references truck,
          starts_at timestamptz not null,
          ends_at timestamptz not null,
          sheet_id bigint not null,
          trucker_id bigint not null,
          plate text not null,
          paired_by text not null,
          stretch_id bigint not null references stretch,
          volume_m3 numeric(5, 2) not null check (volume_m3 > 0),
          paid_pit_id bigint not null references pit,
          authorization_id bigint references pit_authorization,
          distance_m integer not null,
          per_load_kes numeric(9, 2) not null,
          per_km_kes numeric(9, 2) not null,
          amount_kes numeric(12, 2) not null
            check (amount_kes = round(per_load_kes + per_km_kes * distance_m / 1000, 2)),
          foreign key (sheet_id, trucker_id) references sheet (id, trucker_id),
          constraint trips_are_apart exclude using gist (
            int8range(truck_id, truck_id, '[]') with &&,
            tstzrange(starts_at, ends_at, '[]') with &&));
        create index paid_load_by_sheet on paid_load (sheet_id);
        create index paid_load_by_stretch on paid_load (stretch_id)
        """,
    ),
    db_rules.on_update("sheet_is_final", "sheet", "false"),
    db_rules.on_update("paid_load_is_final", "paid_load", "false"),
    db_rules.on_delete("paid_load_is_kept", "paid_load", "false"),
    db_rules.always(
      "sheet_adds_up",
      "sheet",
      "total_kes = (select sum(amount_kes) from paid_load where sheet_id = sheet.id)",
    ),
    db_rules.on_update(
      "paid_ticket_is_final",
      "ticket",
      "not exists (select 1 from paid_load where ticket_id = old.id)",
      message: "That ticket is already paid.",
    ),
    db_rules.on_update(
      "paid_receipt_is_final",
      "receipt",
      "not exists (select 1 from paid_load where receipt_id = old.id)",
      message: "That receipt is already paid.",
    ),
    // One load may take a stretch past its order.
    db_rules.always(
      "order_covers_paid_loads",
      "stretch",
      """
        ordered_m3 > (
          select coalesce(sum(volume_m3) - max(volume_m3), -1) from paid_load
          where stretch_id = stretch.id)
        """,
      message: "More than that order is already paid.",
    ),
    db_rules.on_update(
      "stretch_keeps_paid_loads",
      "stretch",
      """
        not exists (
          select 1 from paid_load join receipt on receipt.id = paid_load.receipt_id
          where paid_load.stretch_id = new.id
            and (receipt.chainage_m < new.from_m or receipt.chainage_m >= new.to_m))
        """,
      message: "That would leave a paid load outside its stretch.",
    ),
    db_rules.on_delete(
      "paid_hand_pair_is_kept",
      "hand_pair",
      "not exists (select 1 from paid_load where ticket_id = old.ticket_id)",
      message: "That pair is already paid.",
    ),
    // This has to agree with `serials.key`.
    db.step(
      "create_key_of_serial",
      """
        create function key_of_serial(written text) returns text language sql immutable strict
        return regexp_replace(
          regexp_replace(upper(written collate "C"), '[^A-Z0-9]+', '-', 'g'),
          '(?<![0-9])0+(?=[0-9])|(?<![0-9])-|-(?![0-9])', '', 'g')
        """,
    ),
    // A paper may already have been paid under two spellings, and then neither can be voided. So
    // the index leaves out the repeats that it finds. Filling in keys has to get past the rules
    // that keep a paper final, which are off only inside this transaction.
    db.step(
      "key_ticket_serials",
      """
        alter table ticket
          add column serial_key text check (serial_key = key_of_serial(serial)),
          add column is_old_repeat boolean not null default false,
          disable trigger user;
        update ticket set serial_key = key_of_serial(serial);
        update ticket set is_old_repeat = true from (
          select id, row_number() over (
            partition by pit_id, serial_key order by sheet_id nulls last, id) as place
          from ticket left join paid_load on ticket_id = id where voided_by is null) ranked
        where ranked.id = ticket.id and place > 1;
        alter table ticket alter column serial_key set not null, enable trigger user;
        create unique index ticket_key_entered_once on ticket (pit_id, serial_key)
          where voided_by is null and not is_old_repeat
        """,
    ).block_rollback(),
    db.step(
      "key_receipt_serials",
      """
        alter table receipt
          add column serial_key text check (serial_key = key_of_serial(serial)),
          add column is_old_repeat boolean not null default false,
          disable trigger user;
        update receipt set serial_key = key_of_serial(serial);
        update receipt set is_old_repeat = true from (
          select id, row_number() over (
            partition by serial_key order by sheet_id nulls last, id) as place
          from receipt left join paid_load on receipt_id = id where voided_by is null) ranked
        where ranked.id = receipt.id and place > 1;
        alter table receipt alter column serial_key set not null, enable trigger user;
        create unique index receipt_key_entered_once on receipt (serial_key)
          where voided_by is null and not is_old_repeat
        """,
    ).block_rollback(),
    // Sheets that are already issued keep the names that they show at the upgrade.
    db.step(
      "keep_names_on_sheets",
      """
        alter table paid_load
          add column loaded_at_pit text, add column paid_from_pit text, add column stretch text,
          disable trigger user;
        update paid_load set
          loaded_at_pit = (
            select name from ticket join pit on pit.id = pit_id where ticket.id = ticket_id),
          paid_from_pit = (select name from pit where id = paid_pit_id),
          stretch = (select name from stretch where id = stretch_id);
        alter table paid_load
          alter column loaded_at_pit set not null, alter column paid_from_pit set not null,
          alter column stretch set not null, enable trigger user
        """,
    ).block_rollback(),
    // A sheet's total alone wouldn't stop a line that earns nothing from being added to it.
    db.step(
      "count_sheet_lines",
      """
        alter table sheet add column loads integer, disable trigger user;
        update sheet set loads = (select count(*) from paid_load where sheet_id = sheet.id);
        alter table sheet alter column loads set not null, enable trigger user
        """,
    ).block_rollback(),
    db_rules.always(
      "sheet_gains_no_line",
      "sheet",
      "loads = (select count(*) from paid_load where sheet_id = sheet.id)",
    ),
    // Each of these keys ties an author to a role, which then can't be changed either.
    db.step(
      "tie_authors_to_roles",
      """
        alter table account add unique (id, role);
        alter table ticket
          add column entered_as text not null default 'pit_clerk' check (entered_as = 'pit_clerk'),
          add constraint ticket_is_by_pit_clerk
            foreign key (entered_by, entered_as) references account (id, role);
        alter table receipt
          add column entered_as text not null default 'road_clerk'
            check (entered_as = 'road_clerk'),
          add constraint receipt_is_by_road_clerk
            foreign key (entered_by, entered_as) references account (id, role);
        alter table sheet
          add column issued_as text not null default 'engineer' check (issued_as = 'engineer'),
          add constraint sheet_is_by_engineer
            foreign key (issued_by, issued_as) references account (id, role)
        """,
    ).ignorable(),
    // `stretch_keeps_paid_loads` joined `receipt` to `paid_load`, so a new receipt conflicted with
    // any pay run. Its replacement reads the line's own copy of the chainage.
    db.step(
      "keep_chainage_on_sheets",
      """
        alter table paid_load add column chainage_m integer, disable trigger user;
        update paid_load set chainage_m = (select chainage_m from receipt where id = receipt_id);
        alter table paid_load alter column chainage_m set not null, enable trigger user
        """,
    ).block_rollback(),
    db_rules.always(
      "stretch_covers_paid_loads",
      "stretch",
      """
        not exists (
          select 1 from paid_load
          where stretch_id = stretch.id
            and (chainage_m < stretch.from_m or chainage_m >= stretch.to_m))
        """,
      message: "That would leave a paid load outside its stretch.",
    ),
    db_rules.drop("stretch_keeps_paid_loads"),
    db.step(
      "store_no_admin_token",
      """
        update account set token_hash = null where id = 1;
        alter table account add constraint admin_has_no_token check (id <> 1 or token_hash is null)
        """,
    ).ignorable(),
    // An older build would pay a sold truck's loads to its first owner.
    db.step(
      "create_truck_sale",
      """
        alter table truck rename column trucker_id to first_trucker_id;
        create table truck_sale (
          truck_id bigint not null references truck,
          owned_from date not null,
          trucker_id bigint not null references trucker,
          primary key (truck_id, owned_from))
        """,
    ).block_rollback(),
    // An older build would pay truckers without recovering their debts.
    db.step(
      "create_adjustment",
      """
        create table adjustment (
          id bigserial primary key,
          trucker_id bigint not null references trucker,
          kind text not null check (kind in ('advance', 'correction', 'refund')),
          reason text not null,
          amount_kes numeric(12, 2) not null check (amount_kes <> 0),
          day date check ((day is not null) = (kind = 'advance')),
          made_by bigint not null,
          made_as text not null default 'engineer' check (made_as = 'engineer'),
          made_at timestamptz not null default now(),
          unique (trucker_id, id),
          constraint adjustment_is_by_engineer
            foreign key (made_by, made_as) references account (id, role))
        """,
    ).block_rollback(),
    db_rules.on_update("adjustment_is_final", "adjustment", "false"),
    db_rules.on_delete("adjustment_is_kept", "adjustment", "false"),
    db.step(
      "create_settled_portion",
      """
        alter table sheet
          add column loads_kes numeric(18, 2), add column portions integer not null default 0,
          add constraint sheet_is_not_negative check (total_kes >= 0),
          disable trigger user;
        update sheet set loads_kes = total_kes;
        alter table sheet alter column loads_kes set not null, enable trigger user;
        create table settled_portion (
          adjustment_id bigint not null,
          sheet_id bigint not null,
          trucker_id bigint not null,
          settled_kes numeric(12, 2) not null check (settled_kes <> 0),
          carried_kes numeric(12, 2) not null,
          primary key (adjustment_id, sheet_id),
          foreign key (trucker_id, adjustment_id) references adjustment (trucker_id, id),
          foreign key (sheet_id, trucker_id) references sheet (id, trucker_id),
          constraint portion_is_within_amount check (settled_kes * carried_kes >= 0));
        create index settled_portion_by_sheet on settled_portion (sheet_id)
        """,
    ).block_rollback(),
    db_rules.on_update("portion_is_final", "settled_portion", "false"),
    db_rules.on_delete("portion_is_kept", "settled_portion", "false"),
    // What is settled and what is carried then add up to what was open. They never have opposite
    // signs, so neither can be more than that.
    db_rules.on_insert(
      "portion_carries_the_rest",
      "settled_portion",
      """
        new.carried_kes = (select amount_kes from adjustment where id = new.adjustment_id)
          - (select sum(settled_kes) from settled_portion where adjustment_id = new.adjustment_id)
        """,
    ),
    db_rules.always(
      "sheet_adds_up_with_portions",
      "sheet",
      """
        loads + portions > 0
          and loads_kes = (
            select coalesce(sum(amount_kes), 0) from paid_load where sheet_id = sheet.id)
          and total_kes = loads_kes + (
            select coalesce(sum(settled_kes), 0) from settled_portion where sheet_id = sheet.id)
        """,
    ),
    db_rules.drop("sheet_adds_up"),
    db_rules.always(
      "sheet_gains_no_portion",
      "sheet",
      "portions = (select count(*) from settled_portion where sheet_id = sheet.id)",
    ),
    db.step(
      "create_cancellation",
      """
        create table cancellation (
          advance_id bigint primary key references adjustment,
          refund_id bigint unique references adjustment,
          cancel_reason text not null,
          cancelled_by bigint not null references account)
        """,
    ).block_rollback(),
    db_rules.on_update("cancellation_is_final", "cancellation", "false"),
    db_rules.on_delete("cancellation_is_kept", "cancellation", "false"),
    // This also stops a sheet from recovering any more of a cancelled advance.
    db_rules.always(
      "refund_is_what_was_recovered",
      "cancellation",
      """
        coalesce((select amount_kes from adjustment where id = cancellation.refund_id), 0) = -(
          select coalesce(sum(settled_kes), 0) from settled_portion
          where adjustment_id = cancellation.advance_id)
        """,
    ),
    db.step(
      "add_corrections",
      """
        alter table adjustment
          add column ticket_id bigint references paid_load, add column ticket_serial text,
          add column distance_m integer,
          add column per_load_kes numeric(9, 2), add column per_km_kes numeric(9, 2),
          add constraint correction_has_its_figures check (
            num_nonnulls(ticket_id, ticket_serial, distance_m, per_load_kes, per_km_kes)
              = case kind when 'correction' then 5 else 0 end)
        """,
    ).block_rollback(),
    // Sheets that are already issued are final, so they get no figure. An older build would show
    // later ones without theirs.
    db.step(
      "keep_owing_on_sheets",
      "alter table sheet add column owing_kes numeric(18, 2) check (owing_kes >= 0)",
    ).block_rollback(),
    // An older build would correct an amended load back to its receipt's chainage.
    db.step(
      "create_amendment",
      """
        create table amendment (
          id bigserial primary key,
          receipt_id bigint not null references paid_load (receipt_id),
          chainage_m integer not null check (chainage_m >= 0),
          reason text not null,
          made_by bigint not null,
          made_as text not null default 'engineer' check (made_as = 'engineer'),
          made_at timestamptz not null default now(),
          constraint amendment_is_by_engineer
            foreign key (made_by, made_as) references account (id, role));
        create index amendment_by_receipt on amendment (receipt_id, id)
        """,
    ).block_rollback(),
    db_rules.on_update("amendment_is_final", "amendment", "false"),
    db_rules.on_delete("amendment_is_kept", "amendment", "false"),
    // An older build would make an advance again, once its key was a day old.
    db.step(
      "create_advance_key",
      """
        create table advance_key (
          account_id bigint not null references account,
          key_hash bytea not null,
          advance_id bigint not null unique references adjustment,
          primary key (account_id, key_hash))
        """,
    ).block_rollback(),
  ]
}
