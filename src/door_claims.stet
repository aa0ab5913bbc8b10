// A housekeeper claims the job to open a side of a door before unlocking it. Until the claim ends,
// the job's party keeps its rooms, so that the job can't go out of date.
import sql { Row }

pub data Claim is Row { room: Text, neighbor: Text, claimant: Int }
