// Plays generated days on both the server and the model, and compares all that they say.
import json
import keys { KeyChecks }
import random { Rng }
import server/scenarios { Reply, TestClient, kill, start }
import ./model { Guests, Job, Model, time_at }
import ./scene {
  add_room, admin, arrive, claim_side, connect, depart, enter_without_end, entry_between, giving_up,
  hire, jobs_at, report_cleaning, set_side, with_server,
}

with scenarios
with Keys, KeyChecks = scene.fake_keys()

data Worker { id: Int, client: TestClient }

const admin_id = 1
const ana_id = 2
const bo_id = 3

fn manager() -> Worker { Worker { id: admin_id, client: admin() } }

fn housekeeper(name: Str) -> Worker {
  (id, client) = hire(name, :housekeeper)
  Worker { id, client }
}

// ## Each of these makes a change in both, and expects the model's status from the server

fn Model.put_room(edit self, room: Text, housekeeper: Int?) {
  expect add_room(room, housekeeper).status() == 204
  @housekeepers[room] = housekeeper
}

fn Model.remove_room(edit self, room: Text) {
  is_in_use =
    @rooms().any(other => @has_door(room, other)) or @parties.any(party => party.rooms.has(room))
  status = if not @housekeepers.has(room) { 404 } else if is_in_use { 409 } else { 204 }
  expect admin().delete("/rooms/{room}").status() == status
  if status != 204 { return }
  @housekeepers.swap_remove(room)
  @clean_rooms.swap_remove(room)
}

fn Model.add_door(edit self, room: Text, neighbor: Text, is_open: Bool) {
  status = if not @housekeepers.has(room) {
    404
  } else if room == neighbor or not @housekeepers.has(neighbor) {
    400
  } else if @has_door(room, neighbor) {
    409
  } else {
    204
  }

  expect connect(room, neighbor, if is_open { :open } else { :locked }).status() == status
  if status != 204 { return }
  @open_sides[(room, neighbor)] = is_open
  @open_sides[(neighbor, room)] = is_open
  @let_guests_use_their_doors()
}

fn Model.remove_door(edit self, room: Text, neighbor: Text) {
  is_in_suite = @parties.any(party => party.rooms.has(room) and party.rooms.has(neighbor))
  status = if not @has_door(room, neighbor) { 404 } else if is_in_suite { 409 } else { 204 }
  expect admin().delete("/rooms/{room}/doors/{neighbor}").status() == status
  if status == 204 {
    @open_sides.retain((side, _) => side != (room, neighbor) and side != (neighbor, room))
    @doubtful_sides.retain(side => side != (room, neighbor) and side != (neighbor, room))
  }
}

fn Model.report_side(edit self, room: Text, neighbor: Text, is_open: Bool, worker: Worker) {
  status = if @has_door(room, neighbor) { 204 } else { 404 }
  reply = set_side(worker.client, room, neighbor, if is_open { :open } else { :locked })
  expect reply.status() == status
  if status != 204 { return }
  @open_sides[(room, neighbor)] = is_open
  @doubtful_sides.swap_remove((room, neighbor))
  @let_guests_use_their_doors()
  if worker.id == admin_id or @claimants.get((room, neighbor)) == worker.id {
    _ = @claimants.swap_remove((room, neighbor))
  }
}

fn Model.claim_side(edit self, room: Text, neighbor: Text, worker: Worker) {
  reply = claim_side(worker.client, room, neighbor)
  if not @has_door(room, neighbor) {
    expect reply.status() == 404
  } else if not sides_to_open(@jobs()).has((room, neighbor)) {
    expect_conflict(reply, "job_withdrawn")
  } else if @claimants.get((room, neighbor)) is some(claimant) and claimant != worker.id {
    expect_conflict(reply, "door_claimed")
  } else {
    expect reply.status() == 204
    @claimants[(room, neighbor)] = worker.id
  }
}

fn sides_to_open(jobs: [Job]) -> List<(Text, Text)> {
  jobs.filter(job => job.action == :open).filter_map(job => (job.room, try job.door_to))
}

fn expect_conflict(reply: Reply, code: Str) {
  expect reply.status() == 409 and reply.text_at("code") == code
}

fn Model.report_cleaning(edit self, room: Text, is_clean: Bool) {
  status = if @housekeepers.has(room) { 204 } else { 404 }
  expect report_cleaning(admin(), room, is_clean).status() == status
  @clean_rooms.swap_remove(room)
  if status == 204 and is_clean { @clean_rooms.put(room) }
}

fn entry_for(rooms: Set<Text>, hour: Int, end: Int) -> Text {
  booked = rooms.keys()
  entry_between("Okafor", booked.map(room => room[..]), time_at(hour), time_at(end))
}

fn Model.book(edit self, rooms: Set<Text>, hour: Int, end: Int) {
  reply = admin().post("/parties", entry_for(rooms, hour, end))
  party = Guests { id: Int.max_value(), rooms, hour, end }
  if not @is_suite(rooms) {
    expect reply.status() == 400
  } else if @clash(party) is some(clash) {
    expect_room_booked(reply, clash)
  } else if @breaks_a_claim(@parties + [party]) {
    expect_conflict(reply, "door_claimed")
  } else {
    expect reply.status() == 201
    @parties.push(Guests { ..party, id: reply.int_at("id") })
  }
}

fn expect_room_booked(reply: Reply, clash: (Text, Int)) {
  expect_conflict(reply, "room_booked")
  expect reply.text_at("error").starts_with("room {clash.0} is booked by party {clash.1} ")
}

// Asks for rooms, and books the first that are offered.
fn Model.book_an_offer(edit self, size: Int, hour: Int, end: Int) {
  reply = admin().get("/vacancies?size={size}&arrives_at={time_at(hour)}&departs_at={time_at(end)}")
  offers = @offers(size, hour, end)
  expect reply.json_at("vacancies") == json.encode(offers)
  if offers.first() is some(offer) { @book(Set.of(offer.rooms), hour, end) }
}

fn Model.rebook(edit self, party: Guests, rooms: Set<Text>, hour: Int, end: Int, gives_up: [Text]) {
  changed = Guests { ..party, rooms, hour, end }
  rebooked = @without(party) + [changed]
  added = rooms.difference(party.rooms)
  left = party.rooms.difference(rooms)
  body = giving_up(gives_up.map(room => room[..]), entry_for(rooms, hour, end))
  reply = admin().put("/parties/{party.id}", body)
  if not @is_suite(rooms) {
    expect reply.status() == 400
  } else if party.is_in and added == rooms {
    expect_conflict(reply, "checked_in")
  } else if party.is_in and left.difference(Set.of(gives_up)).keys().min() is some(lowest) {
    expect_conflict(reply, "room_in_use")
    expect reply.text_at("error").starts_with("guests are in room {lowest},")
  } else if @clash(changed) is some(clash) {
    expect_room_booked(reply, clash)
  } else if party.is_in and not added.all(room => @is_fit_to_add(room, rooms)) {
    expect_conflict(reply, "not_released")
  } else if @breaks_a_claim(rebooked) {
    expect_conflict(reply, "door_claimed")
  } else {
    expect reply.status() == 204
    @parties = rebooked
    if party.is_in {
      @clean_rooms = @clean_rooms.difference(added).difference(left)
      for room in left { @leave(party, room) }
      expect rooms.all(room => @holder(room) == changed)
      expect not added.any(room => @has_doubtful_way_out(room, rooms))
      @let_guests_use_their_doors()
    }
  }
}

fn Model.cancel(edit self, party: Guests) {
  reply = admin().delete("/parties/{party.id}")
  if party.is_in { return expect_conflict(reply, "checked_in") }
  if @breaks_a_claim(@without(party)) { return expect_conflict(reply, "door_claimed") }
  expect reply.status() == 204
  @parties = @without(party)
}

fn Model.check_in(edit self, party: Guests) {
  status = if @status(party) == "released" { 204 } else { 409 }
  expect arrive(party.id).status() == status
  if status != 204 { return }
  expect not party.rooms.any(room => @has_doubtful_way_out(room, party.rooms))
  @clean_rooms = @clean_rooms.difference(party.rooms)
  @parties = @without(party) + [Guests { ..party, is_in: true }]
  @let_guests_use_their_doors()
}

fn Model.check_out(edit self, party: Guests) {
  reply = depart(party.id)
  if not party.is_in { return expect_conflict(reply, "not_checked_in") }
  if @breaks_a_claim(@without(party)) { return expect_conflict(reply, "door_claimed") }
  expect reply.status() == 204
  @clean_rooms = @clean_rooms.difference(party.rooms)
  for room in party.rooms { @leave(party, room) }
  @parties = @without(party)
}

fn Model.without(self, party: Guests) -> List<Guests> {
  @parties.filter(other => other.id != party.id)
}

fn Model.do_jobs(edit self, jobs: [Job], worker: Worker) {
  for job in jobs {
    match job.door_to {
      some(neighbor) => @report_side(job.room, neighbor, job.action == :open, worker)
      none => @report_cleaning(job.room, true)
    }
  }
}

// The first list of jobs locks and cleans, and the second opens.
fn Model.turn_over(edit self, worker: Worker) {
  for _ in 0..2 { @do_jobs(jobs_at(admin(), "/jobs"), worker) }
  for party in @by_arrival() { @check_in(party) }
}

// ## Comparing

data Door is json.Json { to: Text, this_side: Text, claimed_by: Int? }
data Times is json.Json { arrives_at: Text, departs_at: Text? }

fn expect_jobs(listed: [Job], wanted: [Job]) {
  expect listed.map(job => json.encode(job)).sorted()
    == wanted.map(job => json.encode(job)).sorted()
  expect listed.map(job => job.place()).is_sorted()
}

fn Model.expect_agreement(self, ana: TestClient) {
  expect_jobs(jobs_at(ana, "/jobs"), @jobs())
  expect_jobs(jobs_at(ana, "/jobs/mine"), @own_jobs(ana_id))
  expect_jobs(jobs_at(admin(), "/jobs/mine"), @own_jobs(admin_id))
  expect ana.get("/spaces").json_at("spaces") == json.encode(@spaces_among(@rooms()))

  for until in [15, 23] {
    expect ana.get("/departures?until={time_at(until)}").json_at("departures")
      == json.encode(@departures(until))
  }

  rooms = ana.get("/rooms")
  for index, room in @rooms() {
    expect rooms.json_at("items.{index}.is_clean") == "{@clean_rooms.has(room)}"
  }

  for room in @rooms() {
    for door in json.decode<List<Door>>(ana.get("/rooms/{room}/doors").json_at("doors")) {
      expect @open_sides.get((room, door.to)) == (door.this_side == "open")
      expect door.claimed_by == @claimants.get((room, door.to))
    }
  }

  // A claimant may unlock the door at any moment.
  for (room, neighbor), _ in @claimants {
    expect @holder(room) is some(party) and @holder(neighbor) == party
  }

  // No room is sold twice, unless to a party from before stays had an end.
  for party in @parties.filter(party => party.end is not none) {
    for room in party.rooms {
      expect @in_the_way(party, room).all(other => other.end is none)
    }
  }

  suites = ana.get("/suites")
  expect suites.int_at("items.size") == @parties.size
  for index, party in @by_arrival() {
    suite = ana.get("/suites/{party.id}")
    expect suite.body == suites.json_at("items.{index}")
    expect suite.json_at("rooms") == json.encode(party.rooms.keys().sorted())
    expect json.decode<Times>(suite.body)
      == Times { arrives_at: time_at(party.hour), departs_at: party.end.map(end => time_at(end)) }
    expect suite.text_at("status") == @status(party)
    if suite.text_at("status") == "released" {
      expect not party.rooms.any(room => @has_doubtful_way_out(room, party.rooms))
    }

    holdups = List.filled_by(suite.int_at("holdups.size"), at => suite.json_at("holdups.{at}"))
    expect holdups.sorted() == @holdups(party).sorted()
  }
}

// ## Generated days

const numbers: List<Text> = ["1", "2", "3", "4", "5"]

type Step =
  | put_room
  | remove_room
  | add_door
  | remove_door
  | report_side
  | open_door
  | claim_side
  | report_claimed_side
  | report_cleaning
  | book
  | book_an_offer
  | rebook
  | give_up_a_room
  | take_next_door
  | cancel
  | check_in
  | check_out
  | do_first_job
  | do_old_list
  | turn_over
  | crash

// The commoner steps are listed again, so that the hotel fills up.
const any_steps: List<Step> =
  Step.all + [:book, :book, :book, :book_an_offer, :add_door, :report_side, :claim_side, :turn_over]

const steps_around_claims: List<Step> = [
  :claim_side,
  :claim_side,
  :report_claimed_side,
  :report_side,
  :turn_over,
  :book,
  :book,
  :book_an_offer,
  :rebook,
  :rebook,
  :give_up_a_room,
  :cancel,
  :check_out,
]

const steps_around_guests: List<Step> = [
  :take_next_door,
  :take_next_door,
  :take_next_door,
  :give_up_a_room,
  :give_up_a_room,
  :rebook,
  :book,
  :claim_side,
  :report_claimed_side,
  :report_side,
  :report_cleaning,
  :report_cleaning,
  :do_first_job,
]

const steps_around_leaving: List<Step> = [
  :give_up_a_room,
  :give_up_a_room,
  :take_next_door,
  :check_out,
  :book,
  :book_an_offer,
  :check_in,
  :report_side,
  :report_cleaning,
  :do_first_job,
  :turn_over,
]

fn pick<T: Copy>(edit rng: Rng, choices: [T]) -> T { choices[rng.below(choices.size)] }

// Each step is about a door and a party that exist, if it can be, since refusals show little.
fn Model.take_step(
  edit self,
  steps: [Step],
  staff: [Worker],
  edit rng: Rng,
  edit old_list: List<Job>,
) {
  (room, other) = (pick(edit rng, numbers), pick(edit rng, numbers))
  (near, far) = pick(edit rng, @open_sides.keys() + [(room, other)])
  rooms = Set<Text>.of([near, far, room, other][..1 + rng.below(4)])
  hour = 11 + rng.below(8)
  end = hour + 1 + rng.below(2)
  is_so = rng.below(2) == 0
  chosen = copy rng.choice(@parties)
  worker = pick(edit rng, staff)
  gives_up = pick(edit rng, [numbers, numbers, numbers, [near, far], []])

  match (pick(edit rng, steps), chosen) {
    (:put_room, _) => @put_room(room, pick(edit rng, [none, some(ana_id), some(bo_id)]))
    (:remove_room, _) => @remove_room(room)
    (:add_door, _) => @add_door(room, other, is_so)
    (:remove_door, _) => @remove_door(near, far)
    (:report_side, _) => @report_side(near, far, is_so, worker)
    (:open_door, _) => {
      @report_side(near, far, true, worker)
      @report_side(far, near, true, worker)
    }
    (:claim_side, _) => {
      listed = sides_to_open(@jobs())
      (from, to) = pick(edit rng, listed + listed + sides_to_open(old_list) + [(near, far)])
      @claim_side(from, to, worker)
    }
    (:report_claimed_side, _) => {
      (from, to) = pick(edit rng, @claimants.keys() + [(near, far)])
      @report_side(from, to, is_so, worker)
    }
    (:report_cleaning, _) => @report_cleaning(room, is_so)
    (:do_first_job, _) => @do_jobs(jobs_at(admin(), "/jobs").first_items(1), worker)
    (:do_old_list, _) => @do_jobs(replace(edit old_list, jobs_at(admin(), "/jobs")), worker)
    (:turn_over, _) => @turn_over(worker)
    (:crash, _) => {
      kill()
      start([])
    }
    (:book_an_offer, _) => @book_an_offer(rooms.size, hour, end)
    (:book, _) | (_, none) => @book(rooms, hour, end)
    (:rebook, some(party)) => @rebook(party, rooms, hour, end, gives_up)
    (:give_up_a_room, some(party)) => {
      given_up = pick(edit rng, party.rooms.keys())
      kept = party.rooms.filter(number => number != given_up)
      @rebook(party, kept, party.hour, party.end else party.hour + 1, gives_up)
    }
    (:take_next_door, some(party)) => {
      guests = pick(edit rng, @parties.filter(staying => staying.is_in) + [party])
      next_door = @rooms().filter(number => guests.rooms.any(own => @has_door(own, number)))
      var wanted = guests.rooms.filter(number => is_so or number != room)
      wanted.put(pick(edit rng, next_door.filter(number => not wanted.has(number)) + [other]))
      @rebook(guests, wanted, guests.hour, guests.end else guests.hour + 1, gives_up)
    }
    (:cancel, some(party)) => @cancel(party)
    (:check_in, some(party)) => @check_in(party)
    (:check_out, some(party)) => @check_out(party)
  }
}

// Returns a ring of three rooms, with a fourth off one corner and a fifth by itself.
fn set_up_hotel(edit rng: Rng, has_open_doors: Bool) -> Model {
  var model = Model {}
  for room in numbers { model.put_room(room, pick(edit rng, [ana_id, bo_id])) }
  for (room, neighbor) in [("1", "2"), ("2", "3"), ("3", "1"), ("3", "4")] {
    model.add_door(room, neighbor, has_open_doors and rng.below(2) == 0)
  }

  model
}

// Adds up to three parties from before stays had an end. They may overlap any others, and may tie.
fn Model.add_old_parties(edit self, edit rng: Rng) {
  for _ in 0..rng.below(4) {
    first = rng.below(4)
    rooms = numbers[first..first + 1 + rng.below(4 - first)]
    hour = 15 + rng.below(3)
    id = enter_without_end("Okafor", rooms.map(room => room[..]), hour)
    @parties.push(Guests { id, rooms: Set.of(rooms), hour, end: none })
  }
}

// Takes some steps, and then has every party check in and out.
fn Model.play_day(edit self, steps: [Step], staff: [Worker], edit rng: Rng) {
  ana = staff[0].client
  var old_list = List<Job>()
  for _ in 0..30 {
    @take_step(steps, staff, edit rng, edit old_list)
    @expect_agreement(ana)
  }

  for (room, neighbor) in @claimants.keys() { @report_side(room, neighbor, true, manager()) }
  for _ in 0..@parties.size {
    @turn_over(manager())
    @expect_agreement(ana)
    for party in @by_arrival() { @check_out(party) }
  }

  expect @parties.is_empty()
}

test "the server agrees with the model, and every party gets its turn" (seed: u64) {
  set_time_limit(120s)
  with_server(() => {
    staff = [housekeeper("ana"), housekeeper("bo"), manager()]
    var rng = random.new(seed), model = set_up_hotel(edit rng, has_open_doors: true)
    model.add_old_parties(edit rng)
    model.play_day(any_steps, staff, edit rng)
  })
}

test "a claimed door stays within one party's rooms, whatever the desk does" (seed: u64) {
  set_time_limit(120s)
  with_server(() => {
    staff = [housekeeper("ana"), housekeeper("bo"), manager()]
    var rng = random.new(seed), model = set_up_hotel(edit rng, has_open_doors: false)
    model.book(Set.of(numbers[..2 + rng.below(3)]), hour: 15, end: 16)
    model.add_old_parties(edit rng)
    model.claim_side("1", "2", staff[0])
    model.play_day(steps_around_claims, staff, edit rng)
  })
}

test "guests who have checked in get the room next door just when the model says" (seed: u64) {
  set_time_limit(120s)
  with_server(() => {
    staff = [housekeeper("ana"), housekeeper("bo"), manager()]
    var rng = random.new(seed), model = set_up_hotel(edit rng, has_open_doors: false)
    for room in numbers { model.report_cleaning(room, true) }
    model.book(Set.of(numbers[..1]), hour: 12, end: 14)
    model.turn_over(manager())
    model.book(Set.of(numbers[2..4]), hour: 15, end: 16)
    if rng.below(2) == 0 { model.claim_side("3", "4", staff[0]) }
    for (room, neighbor) in model.open_sides.keys() {
      if rng.below(4) == 0 { model.report_side(room, neighbor, true, staff[1]) }
    }

    model.play_day(steps_around_guests, staff, edit rng)
  })
}

test "nobody is released beside a door that guests could have left open" (seed: u64) {
  set_time_limit(120s)
  with_server(() => {
    staff = [housekeeper("ana"), housekeeper("bo"), manager()]
    var rng = random.new(seed), model = set_up_hotel(edit rng, has_open_doors: false)
    for room in numbers { model.report_cleaning(room, true) }
    model.book(Set.of(numbers[..1]), hour: 12, end: 14)
    model.turn_over(manager())
    model.rebook(copy model.parties[0], Set.of(numbers[..2 + rng.below(3)]), 12, 14, gives_up: [])
    model.book(Set.of([pick(edit rng, numbers[..4])]), hour: 15, end: 16)
    model.play_day(steps_around_leaving, staff, edit rng)
  })
}
