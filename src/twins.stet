// Repairs old data as the server starts. *Twins* are open requests for one patch, which an earlier
// release saved under spellings that it didn't match.
import server/rules { no_caller }
import ../share/days { Day }
import ./merges
import ./state { database, State }

// Each younger twin is corrected to the oldest one's address, as a coordinator would have to.
pub fn merge_all() {
  while first_pair(database.state()) is some((kept_id, id)) {
    database.change(no_caller(), (db, tx) => merge_first_pair(edit db, db.policy.today(tx.now)))
    Log.line("merged request {id} into {kept_id}, since their streets now match")
  }
}

// Returns the ids of two twins, if there are any, and the first is its patch's oldest.
fn first_pair(db: State) -> (Int, Int)? {
  var previous: (Int, Text)? = none
  for (id, request) in db.requests.all_by(it => it.open_spot).to_list() {
    key = request.spot.key()
    if previous is some((older_id, older_key)) and older_key == key { return (older_id, id) }
    previous = (id, key)
  }

  none
}

fn merge_first_pair(edit db: State, today: Day) {
  (kept_id, id) = first_pair(db) else return
  (some(kept), some(request)) =
    (db.requests.get(kept_id), db.requests.get(id)) else panic("both have just been found")

  // The proof that this change touches only twins rests on these two tests.
  key = kept.spot.key()
  if request.spot.key() != key or db.requests.count_by(it => it.open_spot, key) < 2 {
    panic("twins are for one patch")
  }

  if request.closing is not none or request.spot == kept.spot {
    panic("twins are open, and no release has saved two with one spelling")
  }

  merges.correct_address(edit db, id, request, kept.spot, today)
}
