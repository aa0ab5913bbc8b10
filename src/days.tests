// Plays generated days on both the server and the model, and compares all that they say.
import json
import keys { KeyChecks }
import random { Rng }
import server/scenarios { TestClient, kill, start }
import ./model { Guests, Job, Model }
import ./scene {
  add_room, admin, arrive, connect, depart, entry, hire, jobs_at, set_side, with_server,
}

with scenarios
with Keys, KeyChecks = scene.fake_keys()

// ## Each of these makes a change in both, and expects the model's status from the server

fn Model.put_room(edit self, room: Text, housekeeper: Int?) {
  expect add_room(room, housekeeper).status() == 204
  @housekeepers[room] = housekeeper
}

fn Model.remove_room(edit self, room: Text) {
  is_in_use =
    @rooms().any(other => @has_door(room, other)) or @parties.any(party => party.rooms.has(room))
  status = if not @housekeepers.has(room) { 404 } else if is_in_use { 409 } else { 204 }
  expect admin().delete("/rooms/{room}").status() == status
  if status != 204 { return }
  @housekeepers.swap_remove(room)
  @clean_rooms.swap_remove(room)
}

fn Model.add_door(edit self, room: Text, neighbor: Text, is_open: Bool) {
  status = if not @housekeepers.has(room) {
    404
  } else if room == neighbor or not @housekeepers.has(neighbor) {
    400
  } else if @has_door(room, neighbor) {
    409
  } else {
    204
  }

  expect connect(room, neighbor, if is_open { :open } else { :locked }).status() == status
  if status != 204 { return }
  @open_sides[(room, neighbor)] = is_open
  @open_sides[(neighbor, room)] = is_open
}

fn Model.remove_door(edit self, room: Text, neighbor: Text) {
  is_in_suite = @parties.any(party => party.rooms.has(room) and party.rooms.has(neighbor))
  status = if not @has_door(room, neighbor) { 404 } else if is_in_suite { 409 } else { 204 }
  expect admin().delete("/rooms/{room}/doors/{neighbor}").status() == status
  if status == 204 {
    @open_sides.retain((side, _) => side != (room, neighbor) and side != (neighbor, room))
  }
}

fn Model.report_side(edit self, room: Text, neighbor: Text, is_open: Bool) {
  status = if @has_door(room, neighbor) { 204 } else { 404 }
  expect set_side(admin(), room, neighbor, if is_open { :open } else { :locked }).status() == status
  if status == 204 { @open_sides[(room, neighbor)] = is_open }
}

fn Model.report_cleaning(edit self, room: Text, is_clean: Bool) {
  status = if @housekeepers.has(room) { 204 } else { 404 }
  body = json.object().put("is_clean", is_clean).finish()
  expect admin().put("/rooms/{room}/cleaning", body).status() == status
  @clean_rooms.swap_remove(room)
  if status == 204 and is_clean { @clean_rooms.put(room) }
}

fn entry_for(rooms: Set<Text>, hour: Int) -> Text {
  booked = rooms.keys()
  entry("Okafor", booked.map(room => room[..]), hour)
}

fn Model.book(edit self, rooms: Set<Text>, hour: Int) {
  reply = admin().post("/parties", entry_for(rooms, hour))
  expect reply.status() == if @is_suite(rooms) { 201 } else { 400 }
  if @is_suite(rooms) {
    @parties.push(Guests { id: reply.int_at("id"), rooms, hour })
  }
}

fn Model.rebook(edit self, party: Guests, rooms: Set<Text>, hour: Int) {
  adds_to_a_stay = party.is_in and not party.rooms.has_all(rooms)
  status = if not @is_suite(rooms) { 400 } else if adds_to_a_stay { 409 } else { 204 }
  expect admin().put("/parties/{party.id}", entry_for(rooms, hour)).status() == status
  if status != 204 { return }
  if party.is_in {
    @clean_rooms = @clean_rooms.difference(party.rooms.difference(rooms))
  }

  @forget(party)
  @parties.push(Guests { ..party, rooms, hour })
}

fn Model.cancel(edit self, party: Guests) {
  expect admin().delete("/parties/{party.id}").status() == if party.is_in { 409 } else { 204 }
  if not party.is_in { @forget(party) }
}

fn Model.check_in(edit self, party: Guests) {
  status = if @status(party) == "released" { 204 } else { 409 }
  expect arrive(party.id).status() == status
  if status != 204 { return }
  @clean_rooms = @clean_rooms.difference(party.rooms)
  @forget(party)
  @parties.push(Guests { ..party, is_in: true })
}

fn Model.check_out(edit self, party: Guests) {
  expect depart(party.id).status() == if party.is_in { 204 } else { 409 }
  if not party.is_in { return }
  @clean_rooms = @clean_rooms.difference(party.rooms)
  @forget(party)
}

fn Model.forget(edit self, party: Guests) { @parties.retain(other => other.id != party.id) }

fn Model.do_jobs(edit self, jobs: [Job]) {
  for job in jobs {
    match job.door_to {
      some(neighbor) => @report_side(job.room, neighbor, job.action == :open)
      none => @report_cleaning(job.room, true)
    }
  }
}

// The first list of jobs locks and cleans, and the second opens.
fn Model.turn_over(edit self) {
  for _ in 0..2 { @do_jobs(jobs_at(admin(), "/jobs")) }
  for party in @by_arrival() { @check_in(party) }
}

// ## Comparing

fn expect_jobs(listed: [Job], wanted: [Job]) {
  expect listed.map(job => json.encode(job)).sorted()
    == wanted.map(job => json.encode(job)).sorted()
  expect listed.map(job => job.place()).is_sorted()
}

fn Model.expect_agreement(self, ana: TestClient) {
  expect_jobs(jobs_at(ana, "/jobs"), @jobs())
  expect_jobs(jobs_at(ana, "/jobs/mine"), @jobs().filter(job => job.housekeeper == ana_id))
  expect ana.get("/spaces").json_at("spaces") == json.encode(@spaces_among(@rooms()))

  rooms = ana.get("/rooms")
  for index, room in @rooms() {
    expect rooms.json_at("items.{index}.is_clean") == "{@clean_rooms.has(room)}"
  }

  suites = ana.get("/suites")
  expect suites.int_at("items.size") == @parties.size
  for index, party in @by_arrival() {
    suite = ana.get("/suites/{party.id}")
    expect suite.body == suites.json_at("items.{index}")
    expect suite.json_at("rooms") == json.encode(party.rooms.keys().sorted())
    expect suite.text_at("status") == @status(party)
    holdups = List.filled_by(suite.int_at("holdups.size"), at => suite.json_at("holdups.{at}"))
    expect holdups.sorted() == @holdups(party).sorted()
  }
}

// ## Generated days

const ana_id = 2
const bo_id = 3
const numbers: List<Text> = ["1", "2", "3", "4", "5"]

type Step =
  | put_room
  | remove_room
  | add_door
  | remove_door
  | report_side
  | open_door
  | report_cleaning
  | book
  | rebook
  | give_up_a_room
  | cancel
  | check_in
  | check_out
  | do_first_job
  | do_old_list
  | turn_over
  | crash

// The commoner steps are listed again, so that the hotel fills up.
const steps: List<Step> = Step.all + [:book, :book, :book, :add_door, :report_side, :turn_over]

fn pick<T: Copy>(edit rng: Rng, choices: [T]) -> T { choices[rng.below(choices.size)] }

// Each step is about a door and a party that exist, if it can be, since refusals show little.
fn Model.take_step(edit self, edit rng: Rng, edit old_list: List<Job>) {
  (room, other) = (pick(edit rng, numbers), pick(edit rng, numbers))
  (near, far) = pick(edit rng, @open_sides.keys() + [(room, other)])
  rooms = Set<Text>.of([near, far, room, other][..1 + rng.below(4)])
  hour = 14 + rng.below(3)
  is_so = rng.below(2) == 0
  chosen = copy rng.choice(@parties)

  match (pick(edit rng, steps), chosen) {
    (:put_room, _) => @put_room(room, pick(edit rng, [none, some(ana_id), some(bo_id)]))
    (:remove_room, _) => @remove_room(room)
    (:add_door, _) => @add_door(room, other, is_so)
    (:remove_door, _) => @remove_door(near, far)
    (:report_side, _) => @report_side(near, far, is_so)
    (:open_door, _) => {
      @report_side(near, far, true)
      @report_side(far, near, true)
    }
    (:report_cleaning, _) => @report_cleaning(room, is_so)
    (:do_first_job, _) => @do_jobs(jobs_at(admin(), "/jobs").first_items(1))
    (:do_old_list, _) => @do_jobs(replace(edit old_list, jobs_at(admin(), "/jobs")))
    (:turn_over, _) => @turn_over()
    (:crash, _) => {
      kill()
      start([])
    }
    (:book, _) | (_, none) => @book(rooms, hour)
    (:rebook, some(party)) => @rebook(party, rooms, hour)
    (:give_up_a_room, some(party)) => {
      given_up = pick(edit rng, party.rooms.keys())
      @rebook(party, party.rooms.filter(kept => kept != given_up), party.hour)
    }
    (:cancel, some(party)) => @cancel(party)
    (:check_in, some(party)) => @check_in(party)
    (:check_out, some(party)) => @check_out(party)
  }
}

test "the server agrees with the model, and every party gets its turn" (seed: u64) {
  set_time_limit(120s)
  with_server(() => {
    (_, ana) = hire("ana", :housekeeper)
    _ = hire("bo", :housekeeper)

    // A ring of three rooms, with a fourth off one corner and a fifth by itself.
    var model = Model {}, rng = random.new(seed), old_list = List<Job>()
    for room in numbers { model.put_room(room, pick(edit rng, [ana_id, bo_id])) }
    for (room, neighbor) in [("1", "2"), ("2", "3"), ("3", "1"), ("3", "4")] {
      model.add_door(room, neighbor, rng.below(2) == 0)
    }

    for _ in 0..30 {
      model.take_step(edit rng, edit old_list)
      model.expect_agreement(ana)
    }

    for _ in 0..model.parties.size {
      model.turn_over()
      model.expect_agreement(ana)
      for party in model.by_arrival() { model.check_out(party) }
    }

    expect model.parties.is_empty()
  })
}
