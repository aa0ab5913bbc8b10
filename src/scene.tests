// Helpers for tests that run the real server beside an empty database.
import json
import keys { FakeKeys }
import sql
import server/db { Schema }
import server/scenarios { Reply, TestClient, as_user }
import server/test_db
import ./access { Role }
import ./database
import ./hotel { Position }
import ./main
import ./model { Job }

const admin_token: Str = "the admin's token for tests"

// The test database accepts any client, so its password is empty.
pub fn fake_keys() -> FakeKeys {
  FakeKeys.with_keys([("DATABASE_URL", "".bytes), ("ADMIN_TOKEN", admin_token.bytes)])
}

pub fn with_server(scene: fn()) { test_db.run(main.main, database.Migrations.steps, scene) }

// Runs a statement on the scene's database, and returns how many rows it changed.
pub fn execute(statement: sql.Statement) -> Int {
  with db.Pool = db.new_pool(), db.Db = test_db.of_scene() { db.execute(statement) }
}

pub fn with_token(name: Str, token: Str) -> TestClient {
  as_user(name).with_header("authorization", "Bearer {token}")
}

pub fn admin() -> TestClient { with_token("admin", admin_token) }

// Returns the new account's id, and a client that's signed in to it.
pub fn hire(name: Str, role: Role) -> (Int, TestClient) {
  body = json.object().put("name", name).put("role", role).finish()
  id = admin().post("/accounts", body).int_at("id")
  (id, with_token(name, admin().post("/accounts/{id}/token", "").text_at("token")))
}

pub fn add_room(room: Str, housekeeper: Int? = none) -> Reply {
  admin().put("/rooms/{room}", json.object().put("housekeeper", housekeeper).finish())
}

pub fn report_cleaning(client: TestClient, room: Str, is_clean: Bool) -> Reply {
  client.put("/rooms/{room}/cleaning", json.object().put("is_clean", is_clean).finish())
}

pub fn clean(client: TestClient, room: Str) -> Reply { report_cleaning(client, room, true) }
pub fn dirty(client: TestClient, room: Str) -> Reply { report_cleaning(client, room, false) }

pub fn connect(room: Str, neighbor: Str, position: Position) -> Reply {
  door = json.object().put("to", neighbor).put("this_side", position).put("other_side", position)
  admin().post("/rooms/{room}/doors", door.finish())
}

// Adds a row of rooms, numbered from 1, with a door from each to the next.
pub fn add_corridor(length: Int, position: Position) {
  for room in 1..=length {
    expect add_room("{room}").status() == 204
    if room > 1 {
      expect connect("{room - 1}", "{room}", position).status() == 204
    }
  }
}

// Adds a row of clean rooms, numbered from 1, with the doors between them locked.
pub fn add_clean_corridor(length: Int) {
  add_corridor(length, :locked)
  for room in 1..=length { expect clean(admin(), "{room}").status() == 204 }
}

pub fn set_side(client: TestClient, room: Str, neighbor: Str, position: Position) -> Reply {
  client.put("/rooms/{room}/doors/{neighbor}", json.object().put("position", position).finish())
}

pub fn claim_side(client: TestClient, room: Str, neighbor: Str) -> Reply {
  client.post("/rooms/{room}/doors/{neighbor}/claim", "")
}

// Returns a time in March 2027, as the server writes it.
pub fn march(day: Int, hour: Int) -> Text {
  "2027-03-{day.zero_pad(2)}T{hour.zero_pad(2)}:00:00.000Z"
}

pub fn entry_between(name: Str, rooms: [Str], arrives_at: Str, departs_at: Str) -> Text {
  times = json.object().put("arrives_at", arrives_at).put("departs_at", departs_at)
  times.put("name", name).put("rooms", rooms).finish()
}

// Returns the entry as a rebooking that gives up these rooms.
pub fn giving_up(rooms: [Str], entry: Str) -> Text {
  entry.trim_suffix("}") + `,"gives_up":` + json.encode(rooms) + "}"
}

// The stay is an hour long, so that parties that are due at different hours can share a room.
pub fn entry(name: Str, rooms: [Str], hour: Int = 15) -> Text {
  entry_between(name, rooms, march(1, hour), march(1, hour + 1))
}

pub fn enter(client: TestClient, name: Str, rooms: [Str], hour: Int = 15) -> Reply {
  client.post("/parties", entry(name, rooms, hour))
}

// Adds a party as the service saved them before stays had an end, and returns its id.
pub fn enter_without_end(name: Str, rooms: [Str], hour: Int = 15) -> Int {
  _ = execute("""
    with added as (
      insert into party (name, arrives_at) values ({name}, {march(1, hour)}::text::timestamptz)
      returning id)
    insert into booking select id, unnest({rooms}::text[]) from added
    """)

  newest = test_db.rows("select max(id) from party")[0][0]
  newest?.to_int() else panic("a party was added")
}

pub fn arrive(party: Int) -> Reply { admin().post("/parties/{party}/check-in", "") }
pub fn depart(party: Int) -> Reply { admin().post("/parties/{party}/check-out", "") }

pub fn hotel_rows() -> List<List<Text?>> {
  test_db.rows("select * from room order by number")
    + test_db.rows("select * from door_side order by room, neighbor")
    + test_db.rows("select * from door_claim order by room, neighbor")
    + test_db.rows("select * from party order by id")
    + test_db.rows("select * from booking order by party, room")
}

// Expects the request to get that refusal and to change nothing, and returns its message.
pub fn refusal(status: Int, code: Str, request: fn() -> Reply) -> Text {
  before = hotel_rows()
  reply = request()
  expect reply.status() == status and reply.text_at("code") == code
  expect hotel_rows() == before
  reply.text_at("error")
}

pub fn expect_booked(room: Str, party: Int, request: fn() -> Reply) {
  expect refusal(409, "room_booked", request)
    == "room {room} is booked by party {party} for some of that time"
}

pub fn jobs_at(client: TestClient, path: Str) -> List<Job> {
  json.decode<List<Job>>(client.get(path).json_at("jobs"))
}

// "urgent: lock 1>2" locks room 1's side of its door to room 2, and "party 3: clean 1" is for the
// arrival of party 3.
pub fn in_words(jobs: [Job]) -> List<Text> {
  jobs.map(job => {
    (kind, party) = (job.purpose.kind, job.purpose.party)
    purpose = if kind == :arrival { "party {party}" } else { "{kind.name}" }
    "{purpose}: {job.action.name} {job.room}{job.door_to.map(to => ">{to}") else ""}"
  })
}

pub fn all_jobs() -> List<Text> { in_words(jobs_at(admin(), "/jobs")) }

// ## A hotel for stays of several days

// Rooms 101 to 105 connect in a row, 201 connects to 202, and 301 has no door. All are clean and
// Ana's, and all doors are locked. Returns Ana, whose id is 2, and the front desk.
pub fn open_hotel() -> (TestClient, TestClient) {
  (ana_id, ana) = hire("Ana", :housekeeper)
  for room in [101, 102, 103, 104, 105, 201, 202, 301] {
    expect add_room("{room}", ana_id).status() == 204 and clean(ana, "{room}").status() == 204
  }

  for room in [101, 102, 103, 104, 201] {
    expect connect("{room}", "{room + 1}", :locked).status() == 204
  }

  (ana, hire("Dee", :front_desk).1)
}

// The stay is from 15:00 on one day in March to 11:00 on another.
pub fn nights(rooms: [Str], from: Int, to: Int) -> Text {
  entry_between("Okafor", rooms, march(from, 15), march(to, 11))
}

// Enters a party, and returns its id.
pub fn book(entry: Str) -> Int { admin().post("/parties", entry).int_at("id") }

// Checks a party in to 101 from the 1st to the 3rd, and gives the scene Ana, the desk and its id.
pub fn with_guests(play: fn(TestClient, TestClient, Int)) {
  with_server(() => {
    (ana, dee) = open_hotel()
    a = book(nights(["101"], 1, 3))
    expect arrive(a).status() == 204
    play(ana, dee, a)
  })
}
