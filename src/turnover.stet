// What there is to do, and what each suite is still waiting for. All staff may see these.
import json { Json }
import server/db { Page, Tx }
import server/http { SignedIn }
import server/owned
import server/verbs { Verbs }
import ./access { Login, Stay }
import ./departures { Departure }
import ./hotel { Hotel }
import ./jobs { Job }
import ./snapshot
import ./suite { Holdup, Suite }

pub fn add_routes(edit router: http.Router<Login>) {
  router.query("GET /jobs", list_jobs)
  router.query("GET /jobs/mine", list_own_jobs)
  router.query("GET /suites", list_suites)
  router.query("GET /suites/:party", show_suite)
  router.query("GET /departures", list_departures)
}

data JobList is Json { jobs: List<Job> }

fn list_jobs(_: SignedIn<Login>, edit tx: Tx) -> JobList {
  claim if succeeds {
    any snapshot.whole(_) returned hotel { result.jobs == jobs.plan(hotel) }
  }

  JobList { jobs: jobs.plan(snapshot.whole(edit tx)) }
}

fn list_own_jobs(caller: SignedIn<Login>, edit tx: Tx) -> JobList {
  claim if succeeds {
    any snapshot.whole(_) returned hotel { result.jobs == jobs.plan_for(hotel, caller.id.account) }
  }

  JobList { jobs: jobs.plan_for(snapshot.whole(edit tx), caller.id.account) }
}

type Status = held_up | released | checked_in

data SuiteSummary is Json {
  party: Int,
  arrives_at: Moment,
  departs_at: Moment?,
  rooms: Set<Text>,
  status: Status,
  holdups: List<Holdup>,
}

spec fn SuiteSummary.describes(self, stay: Stay, hotel: Hotel) -> Bool {
  booked = Suite { party: stay.id, rooms: stay.rooms }
  has_its_times = @arrives_at == stay.arrives_at and @departs_at == stay.departs_at
  @party == stay.id and @rooms == stay.rooms and has_its_times and match @status {
    :checked_in => stay.is_checked_in and @holdups.is_empty()
    :released => not stay.is_checked_in and booked.is_ready(hotel) and @holdups.is_empty()
    :held_up => not stay.is_checked_in
      and not booked.is_ready(hotel)
      and not @holdups.is_empty()
      and booked.is_explained_by(hotel, @holdups)
  }
}

fn summary_of(stay: Stay, hotel: Hotel) -> SuiteSummary {
  claim result.describes(stay, hotel)

  Stay { id: party, arrives_at, departs_at, rooms, is_checked_in } = stay
  if is_checked_in {
    return SuiteSummary { party, arrives_at, departs_at, rooms, status: :checked_in, holdups: [] }
  }

  holdups = Suite { party, rooms }.holdups(hotel)
  status: Status = if holdups.is_empty() { :released } else { :held_up }
  SuiteSummary { party, arrives_at, departs_at, rooms, status, holdups }
}

fn list_suites(_: SignedIn<Login>, edit tx: Tx, paging: owned.Wanted<100>) -> Page<SuiteSummary> {
  claim if succeeds {
    last Tx.page<Stay> returned stays
      and last snapshot.around(_, asked) returned loaded
      and result.items.size == stays.items.size
      and every index, stay in stays.items {
        asked.has_all(stay.rooms) and result.items[index].describes(stay, loaded)
      }
  }

  page = tx.page<Stay>(access.stays(), "arrives_at, id", paging.page())
  hotel = snapshot.around(edit tx, Set.of(page.items.flat_map(stay => stay.rooms.keys())))
  Page { items: page.items.map(stay => summary_of(stay, hotel)), next: page.next }
}

fn show_suite(_: SignedIn<Login>, edit tx: Tx, party: Int) -> SuiteSummary {
  claim if succeeds {
    last snapshot.find_stay(id: party) returned saved
      and last snapshot.around(_, asked) returned hotel
      and asked == saved.rooms
      and result.describes(saved, hotel)
  }

  stay = snapshot.find_stay(edit tx, party)
  summary_of(stay, snapshot.around(edit tx, stay.rooms))
}

data Horizon is http.Query { until: Moment }
data DepartureList is Json { departures: List<Departure> }

fn list_departures(_: SignedIn<Login>, edit tx: Tx, horizon: Horizon) -> DepartureList {
  claim if succeeds {
    last snapshot.whole returned hotel
      and last snapshot.next_in_line returned next_in
      and result.departures == departures.due_out(hotel, next_in, horizon.until)
  }

  hotel = snapshot.whole(edit tx)
  next_in = snapshot.next_in_line(edit tx)
  DepartureList { departures: departures.due_out(hotel, next_in, horizon.until) }
}
