// Keeps the model in step with a scene's server, and compares all that they say.
import json
import server/scenarios { Reply, TestClient }
import ./invariants { expect_safe_entry }
import ./model { Answer, Guests, Job, Model, admin_id, time_at }
import ./scene {
  add_room, admin, arrive, claim_side, connect, depart, enter_without_end, entry_between, giving_up,
  hire, jobs_at, report_cleaning, set_side,
}

pub data Worker { id: Int, client: TestClient }

pub fn manager() -> Worker { Worker { id: admin_id, client: admin() } }

pub fn housekeeper(name: Str) -> Worker {
  (id, client) = hire(name, :housekeeper)
  Worker { id, client }
}

pub data Mirror { model: Model = Model {} }

// ## Changes
// Each of these makes a change in both, and expects the model's answer from the server.

fn expect_answer(reply: Reply, answer: Answer) {
  expect reply.status() == answer.status
  if answer.code is some(code) { expect reply.text_at("code") == code }
  if answer.message_start is some(words) { expect reply.text_at("error").starts_with(words) }
}

pub fn Mirror.put_room(edit self, room: Text, housekeeper: Int?) {
  expect_answer(add_room(room, housekeeper), @model.put_room(room, housekeeper))
}

pub fn Mirror.remove_room(edit self, room: Text) {
  expect_answer(admin().delete("/rooms/{room}"), @model.remove_room(room))
}

pub fn Mirror.report_cleaning(edit self, room: Text, is_clean: Bool) {
  expect_answer(report_cleaning(admin(), room, is_clean), @model.report_cleaning(room, is_clean))
}

pub fn Mirror.add_door(edit self, room: Text, neighbor: Text, is_open: Bool) {
  reply = connect(room, neighbor, if is_open { :open } else { :locked })
  expect_answer(reply, @model.add_door(room, neighbor, is_open))
}

pub fn Mirror.remove_door(edit self, room: Text, neighbor: Text) {
  reply = admin().delete("/rooms/{room}/doors/{neighbor}")
  expect_answer(reply, @model.remove_door(room, neighbor))
}

pub fn Mirror.report_side(edit self, room: Text, neighbor: Text, is_open: Bool, worker: Worker) {
  reply = set_side(worker.client, room, neighbor, if is_open { :open } else { :locked })
  expect_answer(reply, @model.report_side(room, neighbor, is_open, worker.id))
}

pub fn Mirror.claim_side(edit self, room: Text, neighbor: Text, worker: Worker) {
  reply = claim_side(worker.client, room, neighbor)
  expect_answer(reply, @model.claim_side(room, neighbor, worker.id))
}

fn entry_for(rooms: Set<Text>, hour: Int, end: Int) -> Text {
  booked = rooms.keys()
  entry_between("Okafor", booked.map(room => room[..]), time_at(hour), time_at(end))
}

pub fn Mirror.book(edit self, rooms: Set<Text>, hour: Int, end: Int) {
  reply = admin().post("/parties", entry_for(rooms, hour, end))
  id = if reply.status() == 201 { reply.int_at("id") } else { 0 }
  expect_answer(reply, @model.book(id, rooms, hour, end))
}

// Asks for rooms, and books the first that are offered.
pub fn Mirror.book_an_offer(edit self, size: Int, hour: Int, end: Int) {
  reply = admin().get("/vacancies?size={size}&arrives_at={time_at(hour)}&departs_at={time_at(end)}")
  offers = @model.offers(size, hour, end)
  expect reply.json_at("vacancies") == json.encode(offers)
  if offers.first() is some(offer) { @book(Set.of(offer.rooms), hour, end) }
}

pub fn Mirror.book_without_end(edit self, rooms: [Text], hour: Int) {
  id = enter_without_end("Okafor", rooms.map(room => room[..]), hour)
  @model.parties.push(Guests { id, rooms: Set.of(rooms), hour, end: none })
}

pub fn Mirror.rebook(
  edit self,
  party: Guests,
  rooms: Set<Text>,
  hour: Int,
  end: Int,
  gives_up: [Text],
) {
  body = giving_up(gives_up.map(room => room[..]), entry_for(rooms, hour, end))
  reply = admin().put("/parties/{party.id}", body)
  changed = Guests { ..party, rooms, hour, end }
  expect_answer(reply, @model.rebook(party, changed, gives_up))
  if party.is_in and reply.status() == 204 {
    expect_safe_entry(@model, changed, rooms.difference(party.rooms))
  }
}

pub fn Mirror.cancel(edit self, party: Guests) {
  expect_answer(admin().delete("/parties/{party.id}"), @model.cancel(party))
}

pub fn Mirror.check_in(edit self, party: Guests) {
  reply = arrive(party.id)
  expect_answer(reply, @model.check_in(party))
  if reply.status() == 204 {
    expect_safe_entry(@model, Guests { ..party, is_in: true }, party.rooms)
  }
}

pub fn Mirror.check_out(edit self, party: Guests) {
  expect_answer(depart(party.id), @model.check_out(party))
}

pub fn Mirror.do_jobs(edit self, jobs: [Job], worker: Worker) {
  for job in jobs {
    match job.door_to {
      some(neighbor) => @report_side(job.room, neighbor, job.action == :open, worker)
      none => @report_cleaning(job.room, true)
    }
  }
}

// The first list of jobs locks and cleans, and the second opens.
pub fn Mirror.turn_over(edit self, worker: Worker) {
  for _ in 0..2 { @do_jobs(jobs_at(admin(), "/jobs"), worker) }
  for party in @model.by_arrival() { @check_in(party) }
}

// ## Comparing

data Door is json.Json { to: Text, this_side: Text, claimed_by: Int? }
data Times is json.Json { arrives_at: Text, departs_at: Text? }

fn expect_jobs(listed: [Job], wanted: [Job]) {
  expect listed.map(job => json.encode(job)).sorted()
    == wanted.map(job => json.encode(job)).sorted()
  expect listed.map(job => job.place()).is_sorted()
}

pub fn Mirror.expect_agreement(self, reader: Worker) {
  expect_jobs(jobs_at(reader.client, "/jobs"), @model.jobs())
  expect_jobs(jobs_at(reader.client, "/jobs/mine"), @model.own_jobs(reader.id))
  expect_jobs(jobs_at(admin(), "/jobs/mine"), @model.own_jobs(admin_id))
  expect reader.client.get("/spaces").json_at("spaces")
    == json.encode(@model.spaces_among(@model.rooms()))

  for until in [15, 23] {
    expect reader.client.get("/departures?until={time_at(until)}").json_at("departures")
      == json.encode(@model.departures(until))
  }

  @expect_same_rooms(reader.client)
  @expect_same_suites(reader.client)
}

fn Mirror.expect_same_rooms(self, client: TestClient) {
  rooms = client.get("/rooms")
  for index, room in @model.rooms() {
    expect rooms.json_at("items.{index}.is_clean") == "{@model.clean_rooms.has(room)}"
  }

  for room in @model.rooms() {
    for door in json.decode<List<Door>>(client.get("/rooms/{room}/doors").json_at("doors")) {
      expect @model.open_sides.get((room, door.to)) == (door.this_side == "open")
      expect door.claimed_by == @model.claimants.get((room, door.to))
    }
  }
}

fn Mirror.expect_same_suites(self, client: TestClient) {
  suites = client.get("/suites")
  expect suites.int_at("items.size") == @model.parties.size
  for index, party in @model.by_arrival() {
    suite = client.get("/suites/{party.id}")
    expect suite.body == suites.json_at("items.{index}")
    expect suite.json_at("rooms") == json.encode(party.rooms.keys().sorted())
    expect json.decode<Times>(suite.body)
      == Times { arrives_at: time_at(party.hour), departs_at: party.end.map(end => time_at(end)) }
    expect suite.text_at("status") == @model.status(party)

    holdups = List.filled_by(suite.int_at("holdups.size"), at => suite.json_at("holdups.{at}"))
    expect holdups.sorted() == @model.holdups(party).sorted()
  }
}
