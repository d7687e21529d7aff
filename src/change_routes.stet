// The members' routes, for the log of equipment changes.
import error
import json { Json }
import server/http { Created, Reply, Request, Response, SignedIn }
import server/verbs { Verbs }
import ./equipment { Change, Note }
import ./plausible { is_plausible }
import ./pointing { Angles, Pointing }
import ./state { database }

pub fn add_routes(edit router: http.Router<Text>) {
  router.read("GET /changes", list)
  router.write("POST /changes", add)
  router.write("DELETE /changes/:id", withdraw)
}

data ChangeView is Json { id: Text, at: Moment, moved_to: Pointing?, note: Text, by: Text }

fn ChangeView.new(id: Str, change: Change) -> ChangeView {
  ChangeView { id, at: change.at, moved_to: change.moved_to, note: change.note, by: change.by }
}

data Wanted is http.Query { cursor: Text = "" }
data Changes is Json { changes: List<ChangeView>, next: Text? }

fn list(_: SignedIn<Text>, request: Request, wanted: Wanted) -> Changes {
  database.read(request, state => {
    by_time = state.changes.all_by(it => it.at)
    page = by_time.page(wanted.cursor, 200, (id, change) => some(ChangeView(id, change)))
    Changes { changes: page.items, next: page.next }
  })
}

data NewChange is Json { at: Moment?, moved_to: Angles?, note: Note }

fn add(caller: SignedIn<Text>, request: Request, new: NewChange) -> Response {
  database.write(request, caller, (state, tx) => {
    at = new.at else tx.now
    if not is_plausible(at, tx.now) {
      fail error.bad_request("the change is before 2000 or in the future", code: "implausible_time")
    }

    id = tx.new_id()
    change = Change { at, moved_to: new.moved_to?.pointing(), note: new.note, by: tx.user_id }
    if state.changes.has_conflict(id, change) {
      fail error.conflict("a move is already logged for that instant", code: "conflicting_move")
    }

    state.changes.insert(id, change)
    Created(ChangeView(id, change)).respond()
  })
}

fn withdraw(caller: SignedIn<Text>, request: Request, id: Str) -> Response {
  database.write(request, caller, (state, _) => {
    if not state.changes.has(id) { fail error.not_found() }
    state.changes.remove(id)
    http.empty(204)
  })
}
