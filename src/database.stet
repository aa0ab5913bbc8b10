// The tables.
import server/db
import server/db_rules
import server/idempotency_sql

pub type Migrations {}

// To change a table, add a step at the end. Never edit one that has run.
pub Migrations is db.Schema {
  steps = [
    db.app_id("b59edb7d66842077"),
    idempotency_sql.create_table,
    db.step(
      "create_account",
      """
        create table account (
          id bigserial primary key,
          name text not null,
          role text not null check (role in ('housekeeper', 'front_desk', 'manager')),
          token_hash bytea unique);
        insert into account (name, role) values ('admin', 'manager')
        """,
    ),
    db.step(
      "create_room",
      """
        create table room (
          number text collate "C" primary key,
          is_clean boolean not null default false,
          housekeeper bigint references account)
        """,
    ),
    // A door is two rows, one for each side. Each refers to the other, so neither can exist alone.
    db.step(
      "create_door_side",
      """
        create table door_side (
          room text collate "C" not null references room,
          neighbor text collate "C" not null check (neighbor <> room),
          position text not null check (position in ('open', 'locked')),
          primary key (room, neighbor),
          foreign key (neighbor, room) references door_side (room, neighbor))
        """,
    ),
    db.step(
      "create_party",
      """
        create table party (
          id bigserial primary key,
          name text not null,
          arrives_at timestamptz not null,
          is_checked_in boolean not null default false);
        create index party_by_arrival on party (arrives_at, id);
        create table booking (
          party bigint not null references party on delete cascade,
          room text collate "C" not null references room,
          primary key (party, room));
        create index booking_by_room on booking (room)
        """,
    ),
    db_rules.always(
      "one_party_in_a_room",
      "room",
      """
        (select count(*) from booking join party on party.id = booking.party
          where booking.room = room.number and party.is_checked_in) <= 1
        """,
    ),
    // An older build would give a claimed door's rooms away, so it must not start.
    db.step(
      "create_door_claim",
      """
        create table door_claim (
          room text collate "C" not null,
          neighbor text collate "C" not null,
          claimant bigint not null references account,
          primary key (room, neighbor),
          foreign key (room, neighbor) references door_side)
        """,
    ).block_rollback(),
    db_rules.always(
      "claimed_door_has_one_party",
      "door_claim",
      """
        (select party.id from booking join party on party.id = booking.party
          where booking.room = door_claim.room
          order by party.is_checked_in desc, party.arrives_at, party.id limit 1)
        = (select party.id from booking join party on party.id = booking.party
          where booking.room = door_claim.neighbor
          order by party.is_checked_in desc, party.arrives_at, party.id limit 1)
        """,
    ),
    // An older build would enter parties with no end, over others' stays, so it must not start.
    db.step(
      "add_party_departure",
      """
        alter table party add column departs_at timestamptz
          constraint departs_after_arriving check (departs_at > arrives_at)
        """,
    ).block_rollback(),
    // These check only the row that's written. `always` would check every pair in its rooms.
    db_rules.on_insert("new_booking_overlaps_none", "booking", booking_overlaps_none),
    db_rules.on_update("moved_booking_overlaps_none", "booking", booking_overlaps_none),
    db_rules.on_update(
      "changed_stay_overlaps_none",
      "party",
      """
        not exists (
          select 1 from booking own
          join booking sharing on sharing.room = own.room
          join party other on other.id = sharing.party
          where own.party = new.id and other.id <> new.id
            and new.departs_at is not null and other.departs_at is not null
            and (new.is_checked_in or new.arrives_at < other.departs_at)
            and (other.is_checked_in or other.arrives_at < new.departs_at))
        """,
    ),
  ]
}

// This is part of two steps, so it can't be edited either.
const booking_overlaps_none: Literal = """
  not exists (
    select 1 from party own, booking sharing
    join party other on other.id = sharing.party
    where own.id = new.party and sharing.room = new.room and other.id <> own.id
      and own.departs_at is not null and other.departs_at is not null
      and (own.is_checked_in or own.arrives_at < other.departs_at)
      and (other.is_checked_in or other.arrives_at < own.departs_at))
  """
