import error
import keys { KeyChecks }
import sql
import server/db { Schema }
import server/scenarios
import server/test_db
import ./main
import ./scene {
  add_corridor, admin, claim_side, enter, enter_without_end, execute, expect_booked, march, nights,
  with_server,
}

with scenarios
with Keys, KeyChecks = scene.fake_keys()

// ## Rules

// The proofs about which rooms connect assume this.
test "the database refuses a door with only one side" {
  with_server(() => {
    add_corridor(3, :locked)
    expect execute("delete from door_side where room = '1'") fails error.Error { status: 409, .. }
    expect execute("insert into door_side values ('1', '3', 'open')") fails error.Error {
      status: 409,
      ..,
    }
  })
}

test "the database refuses two parties in one room" {
  with_server(() => {
    add_corridor(1, :locked)
    for name in ["Okafor", "Silva"] { _ = enter_without_end(name, ["1"]) }
    expect execute("update party set is_checked_in = true where id = 1") == 1
    expect execute("update party set is_checked_in = true where id = 2") fails error.Error {
      status: 500,
      ..,
    }
  })
}

test "the database refuses to part the two rooms of a claimed door" {
  with_server(() => {
    add_corridor(3, :locked)
    expect enter(admin(), "Okafor", ["1", "2"]).int_at("id") == 1
    expect enter(admin(), "Silva", ["2", "3"], hour: 16).int_at("id") == 2
    expect claim_side(admin(), "1", "2").status() == 204
    statement: sql.Statement = match each(0..5) {
      0 => "update party set arrives_at = '2027-01-01' where id = 2"
      1 => "update party set is_checked_in = true where id = 2"
      2 => "delete from booking where party = 1 and room = '1'"
      3 => "delete from party"
      else => "insert into door_claim values ('2', '3', 1)"
    }

    expect execute(statement) fails error.Error { status: 500, .. }
  })
}

test "the database refuses overlapping stays in one room, and one that ends before it begins" {
  with_server(() => {
    add_corridor(2, :locked)
    for (room, hour) in [("1", 15), ("1", 16), ("2", 15)] {
      expect enter(admin(), "Okafor", [room], hour).status() == 201
    }

    statement: sql.Statement = match each(0..5) {
      0 => "update party set departs_at = departs_at + interval '1 microsecond' where id = 1"
      1 => "update party set arrives_at = arrives_at - interval '1 microsecond' where id = 2"
      2 => "update party set is_checked_in = true where id = 2"
      3 => "insert into booking values (3, '1')"
      else => "update booking set room = '1' where party = 3"
    }

    expect execute(statement) fails error.Error { status: 500, .. }
    expect execute("update party set departs_at = arrives_at") fails error.Error {
      cause: :constraint("departs_after_arriving"),
      ..,
    }
  })
}

// ## Upgrades

// Returns the steps that came before `add_party_departure`. The server runs the rest as it starts.
fn steps_before_departures() -> List<db.Step> {
  at = Migrations.steps.find_where(step => {
    step.statement().text_if_constant()?.contains("add column departs_at") == true
  })

  copy Migrations.steps[..at else panic("a step adds departures")]
}

test "a party that was saved before stays had an end keeps its room until it's given one" {
  test_db.run(
    main.main,
    steps_before_departures(),
    inserts: [
      "insert into room (number) values ('101')",
      "insert into party (name, arrives_at) values ('O', '2027-03-05T15:00:00Z')",
      "insert into booking values (1, '101')",
    ],
    () => {
      for path in ["/parties", "/parties/1", "/suites", "/suites/1"] {
        reply = admin().get(path)
        expect reply.contains(march(5, 15)) and not reply.contains("departs_at")
      }

      expect admin().post("/parties", nights(["101"], 1, 3)).status() == 201
      expect_booked("101", 1, () => admin().post("/parties", nights(["101"], 20, 21)))
      expect admin().put("/parties/1", nights(["101"], 5, 7)).status() == 204
      expect admin().post("/parties", nights(["101"], 20, 21)).status() == 201
    },
  )
}
