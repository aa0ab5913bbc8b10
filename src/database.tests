import error
import keys { KeyChecks }
import server/scenarios
import server/test_db
import ./scene { add_corridor, with_server }

with scenarios
with Keys, KeyChecks = scene.fake_keys()

// The proofs about which rooms connect assume this.
test "the database refuses a door with only one side" {
  with_server(() => {
    add_corridor(3, :locked)
    with db.Pool = db.new_pool(), db.Db = test_db.of_scene() {
      expect db.execute("delete from door_side where room = '1'") fails error.Error {
        status: 409,
        ..,
      }

      expect db.execute("insert into door_side values ('1', '3', 'open')") fails error.Error {
        status: 409,
        ..,
      }
    }
  })
}
