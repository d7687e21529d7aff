// The public routes, which serve the stacks.
import error
import json { Json }
import settings
import time
import server/http { Anyone, IfSignedIn, Request }
import server/rate
import server/verbs { Verbs }
import ./flag_view { ListedFlag, has_each_once, has_most_first, list_flags }
import ./flags { Flag }
import ./pointing { Angles, Azimuth, Elevation, Pointing }
import ./runs { all_runs }
import ./stack { Selection, Stack, stack_of }
import ./stack_view { StackView }
import ./state { State, database }
import ./sweep { Sweep }
import ./timescale { Site }

pub fn add_routes(edit router: http.Router<Text>) {
  // These read months of samples, so they may take seconds, and give way to the receiver.
  router.with(http.Options { slow: :cut, priority: :low, memory: 1 << 30 }, group => {
    group.read("GET /stacks", list)
    group.read("GET /stacks/:azimuth/:elevation", show)
  })
}

type Readers {}
Readers is http.Limit { rate = rate.Rate { name: "stacks", n: 120, per: 1m } }

data Summary {
  pointing: Pointing,
  samples: Int = 0,
  flagged: Int = 0,
  first_day: time.Date,
  last_day: time.Date,
}

data Summaries is Json { stacks: List<Summary> }

fn list(_: Anyone<Readers>, request: Request) -> Summaries {
  site = settings.Given<Site>.get()
  database.read(request, state => {
    claim terminates

    Summaries { stacks: summaries_of(state, site) }
  })
}

// The runs are cut without the flags, which change no figure here but `flagged`.
fn summaries_of(state: State, site: Site) -> List<Summary> {
  flags = state.flags.all().values()
  var summaries = Map<Pointing, Summary>(), sweep = Sweep(flags, site)
  for run in all_runs(state.archive, state.changes.all().values(), [], site) {
    (pointing, date) = (run.pointing, site.date(run.start))
    parted = sweep.part(state.archive.between(run.start, run.end))
    edit summary =
      summaries.get_or_insert(pointing, Summary { pointing, first_day: date, last_day: date })
    summary.samples += parted.unflagged.size + parted.flagged.size
    summary.flagged += parted.flagged.size
    summary.last_day = date
  }

  summaries.values()
}

data Dates is http.Query { from: time.Date?, to: time.Date? }

// It's apart from Dates, where an empty value counts as left out. Here that gets 400.
data Flagging { flags: FlagChoice? }
Flagging is http.Query { null_is_none = false }
type FlagChoice = ignore

// Only a member counts as signed in here. See `Callers.sign_in`.
fn show(
  reader: IfSignedIn<Text, Readers>,
  request: Request,
  azimuth: Azimuth,
  elevation: Elevation,
  dates: Dates,
  flagging: Flagging,
) -> StackView {
  // The reply is the view of the pointing and the dates that were asked for, and the flags apply
  // unless the reader said to ignore them.
  claim before view_of(_, _, asked, ignores_flags, _) {
    asked.pointing == Angles { azimuth, elevation }.pointing()
      and asked.from == dates.from
      and asked.to == dates.to
      and ignores_flags == (flagging.flags is some(:ignore))
  }

  // A reader who isn't signed in is never taken for a member.
  claim before view_of(_, _, _, _, as_member) { as_member == (reader.caller is not none) }

  claim if succeeds {
    any view_of(_, _, _, _, _) returned view { identical(view, result) }
  }

  site = settings.Given<Site>.get()
  pointing = Angles { azimuth, elevation }.pointing()
  selection = Selection { pointing, from: dates.from, to: dates.to }
  (ignores_flags, is_member) = (flagging.flags == :ignore, reader.caller is not none)
  database.read(request, state => view_of(state, site, selection, ignores_flags, is_member))
}

fn view_of(
  state: State,
  site: Site,
  selection: Selection,
  ignores_flags: Bool,
  is_member: Bool,
) -> StackView {
  spec log = state.changes.entries().map(((_, change)) => change)
  spec stored_flags = state.flags.entries().map(((_, flag)) => flag)

  // It serves the selection's stack, by the whole of the stored log and every stored flag, and
  // refuses only an empty one. Its list of flags is for that same stack.
  claim any stack: Stack {
    identical(stack.site, site)
      and stack.is_of(state.archive, log, if ignores_flags { [] } else { stored_flags }, selection)
      and if succeeds { result.shows(stack) } else { stack.samples == 0 }
      and if succeeds and not ignores_flags and result.flags is some(listed) {
        lists_flags_of(listed, stack, state)
      }
  }

  // A member always gets the list. Nobody else is shown a flag, and nor is a reader who ignores
  // them.
  claim if succeeds and is_member { result.flags is not none }
  claim if succeeds and (ignores_flags or not is_member) and result.flags is some(listed) {
    listed.is_empty()
  }

  // Anyone may ask for this, so no data may keep it running forever.
  claim terminates

  rows = if ignores_flags { List<(Text, Flag)>() } else { state.flags.all().to_list() }
  flags = rows.map(((_, flag)) => flag)
  stack = stack_of(state.archive, state.changes.all().values(), flags, site, selection)
  prove rows.all_distinct(row => row.0)
  prove if stack.flagged == 0 {
    every index in 0..flags.size { stack.by_flag[index] == 0 }
  }

  if stack.samples == 0 {
    fail error.new(404, "there are no samples for that pointing and those days", code: "no_samples")
  }

  // Only members may read flags, but an empty list gives none away.
  var view = StackView(stack)
  if is_member or stack.flagged == 0 { view.flags = list_flags(rows, stack.by_flag) }
  prove view.shows(stack)
  prove if not ignores_flags and view.flags is some(listed) { lists_flags_of(listed, stack, state) }
  view
}

// It has each stored flag that covers any of the stack's samples, once, with how many it covers.
spec fn lists_flags_of(listed: [ListedFlag], stack: Stack, state: State) -> Bool {
  are_right = every entry in listed {
    state.flags.row(entry.flag.value.id) is some(flag)
      and entry.flag.value.shows(entry.flag.value.id, flag)
      and entry.samples == stack.covered_by(flag)
      and entry.samples > 0
  }

  misses_none = every id: Text {
    if state.flags.row(id) is some(flag) and stack.covered_by(flag) > 0 {
      any entry in listed { entry.flag.value.id == id }
    }
  }

  are_right and misses_none and has_each_once(listed) and has_most_first(listed)
}
