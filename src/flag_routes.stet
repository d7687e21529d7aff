// The members' routes for flagging bad stretches.
import error
import json { Json }
import server/http { Created, Reply, Request, Response, SignedIn }
import server/verbs { Verbs }
import ./equipment { Note }
import ./flag_view { FlagView }
import ./flags { Flag, Weekly }
import ./plausible { earliest }
import ./state { database }

pub fn add_routes(edit router: http.Router<Text>) {
  router.read("GET /flags", list)
  router.write("POST /flags", add)
  router.write("DELETE /flags/:id", withdraw)
}

data Wanted is http.Query { cursor: Text = "" }
data Flags is Json { flags: List<FlagView>, next: Text? }

fn list(_: SignedIn<Text>, request: Request, wanted: Wanted) -> Flags {
  database.read(request, state => {
    by_start = state.flags.all_by(it => it.start)
    page = by_start.page(wanted.cursor, 200, (id, flag) => some(FlagView(id, flag)))
    Flags { flags: page.items, next: page.next }
  })
}

data NewFlag is Json { start: Moment, end: Moment?, weekly: Weekly?, note: Note }

fn add(caller: SignedIn<Text>, request: Request, new: NewFlag) -> Response {
  if new.start < earliest {
    fail error.bad_request("the flag starts before 2000", code: "implausible_time")
  }

  if new.end is some(end) and end <= new.start {
    fail error.bad_request("the flag's end isn't after its start", code: "empty_flag")
  }

  database.write(request, caller, (state, tx) => {
    id = tx.new_id()
    flag = Flag {
      start: new.start,
      end: new.end,
      weekly: new.weekly,
      note: new.note,
      by: tx.user_id,
    }

    state.flags.insert(id, flag)
    Created(FlagView(id, flag)).respond()
  })
}

fn withdraw(caller: SignedIn<Text>, request: Request, id: Str) -> Response {
  database.write(request, caller, (state, _) => {
    if not state.flags.has(id) { fail error.not_found() }
    state.flags.remove(id)
    http.empty(204)
  })
}
