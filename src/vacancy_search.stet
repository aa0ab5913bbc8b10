// The front desk looks for connecting rooms that are free for a stay.
import json { Json }
import server/db { Tx }
import server/http
import server/verbs { Verbs }
import ./access { Desk, Login }
import ./period { Period }
import ./snapshot
import ./vacancies { Offer }

pub fn add_routes(edit router: http.Router<Login>) {
  router.query("GET /vacancies", list_vacancies)
}

type RoomCount = Int where it >= 1
data Search is http.Query { size: RoomCount, arrives_at: Moment, departs_at: Moment }
data VacancyList is Json { vacancies: List<Offer> }

spec fn Search.period(self) -> Period {
  Period { arrives_at: @arrives_at, departs_at: @departs_at }
}

fn list_vacancies(_: Desk, edit tx: Tx, search: Search) -> VacancyList {
  claim if succeeds {
    last snapshot.whole returned hotel
      and last snapshot.turns_in(_, numbers) returned turns
      and (every room, _ in hotel.rooms { numbers.has(room) })
      and last vacancies.free_rooms(
        hotel: hotel,
        turns: turns,
        asked: search.period(),
      ) returned free
      and result.vacancies == vacancies.offers(hotel, free, search.size)
  }

  asked = period.between(search.arrives_at, search.departs_at)
  hotel = snapshot.whole(edit tx)
  free = vacancies.free_rooms(hotel, snapshot.turns_in(edit tx, Set.of(hotel.rooms.keys())), asked)
  VacancyList { vacancies: vacancies.offers(hotel, free, search.size) }
}
