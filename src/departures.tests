import keys { KeyChecks }
import server/scenarios { TestClient }
import ./scene {
  add_room, admin, arrive, book, clean, depart, enter_without_end, entry_between, hotel_rows,
  jobs_at, march, nights, open_hotel, set_side, with_server,
}

with scenarios
with Keys, KeyChecks = scene.fake_keys()

fn rooms_due_out(client: TestClient, until: Str) -> List<Text> {
  listed = client.get("/departures?until={until}").json_at("departures")
  json.decode<List<Departure>>(listed).map(departure => departure.room)
}

// Checks a party in until that time, and returns its id.
fn stay_in(rooms: [Str], departs_at: Str) -> Int {
  id = book(entry_between("Okafor", rooms, march(1, 15), departs_at))
  for job in jobs_at(admin(), "/jobs").filter(job => job.purpose.party == id) {
    _ = set_side(admin(), job.room, job.door_to else panic("the rooms are clean"), :open)
  }

  expect arrive(id).status() == 204
  id
}

test "housekeepers see which rooms are due out, and what must then be ready together" {
  with_server(() => {
    (ana, _) = open_hotel()
    a = stay_in(["101", "102"], march(3, 11))
    _ = stay_in(["104"], march(3, 9))
    _ = stay_in(["301"], march(5, 11))
    _ = book(entry_between("D", ["103", "102"], march(3, 13), march(4, 11)))
    _ = book(nights(["101"], 3, 4))

    before = hotel_rows()
    expect rooms_due_out(ana, march(3, 11)) == ["102", "101", "104"]
    reply = ana.get("/departures?until={march(3, 11)}")
    expect reply.json_at("departures.0.next")
      == `{"party":4,"arrives_at":"2027-03-03T13:00:00.000Z","rooms":["102","103"]}`
    expect reply.int_at("departures.1.party") == a and reply.int_at("departures.1.next.party") == 5
    expect reply.json_at("departures.2")
      == `{"room":"104","party":2,"departs_at":"2027-03-03T09:00:00.000Z","housekeeper":2}`
    expect not reply.contains("Okafor")
    expect rooms_due_out(ana, march(3, 10)) == ["104"]
    expect hotel_rows() == before
    expect not jobs_at(ana, "/jobs").any(job => job.action == :clean)

    expect depart(a).status() == 204
    expect rooms_due_out(ana, march(3, 11)) == ["104"]
  })
}

test "rooms that are needed at once are listed by departure, and then from the lowest" {
  with_server(() => {
    (ana, _) = open_hotel()
    _ = stay_in(["301"], march(3, 9))
    _ = stay_in(["201", "202"], march(3, 11))
    _ = stay_in(["101"], march(3, 11))
    expect rooms_due_out(ana, march(9, 11)) == ["301", "101", "201", "202"]

    for room in ["202", "201", "301"] { _ = book(nights([room], 5, 6)) }
    expect rooms_due_out(ana, march(9, 11)) == ["301", "201", "202", "101"]
    _ = book(nights(["202"], 4, 5))
    expect rooms_due_out(ana, march(9, 11)) == ["202", "301", "201", "101"]
  })
}

test "a party that has no end, or hasn't checked in, is never due out, but can be next" {
  with_server(() => {
    (_, dee) = open_hotel()
    expect arrive(enter_without_end("Silva", ["101"])).status() == 204
    _ = book(nights(["103"], 1, 2))
    _ = add_room("301")
    _ = stay_in(["301"], march(1, 16))
    tied = [17, 17].map(hour => enter_without_end("Tanaka", ["301"], hour))

    reply = dee.get("/departures?until=9999-12-31T23:59:59Z")
    expect reply.int_at("departures.size") == 1 and not reply.contains("housekeeper")
    expect reply.int_at("departures.0.next.party") == tied[0]
  })
}

test "the rooms due out need a time" {
  with_server(() => {
    for query in ["", "?until=", "?until=noon", "?until=2027-03-03"] {
      reply = admin().get("/departures{query}")
      expect reply.status() == 400 and reply.text_at("field") == "until"
    }
  })
}
