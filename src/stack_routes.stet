// The public routes, which serve the stacks.
import json { Json }
import settings
import time
import server/http { Anyone, Request }
import server/rate
import server/verbs { Verbs }
import ./pointing { Pointing }
import ./runs { all_runs }
import ./state { database }
import ./timescale { Site }

pub fn add_routes(edit router: http.Router<Text>) {
  // These read months of samples, so they may take seconds, and give way to the receiver.
  router.with(http.Options { slow: :cut, priority: :low }, group => {
    group.read("GET /stacks", list)
  })
}

type Readers {}
Readers is http.Limit { rate = rate.Rate { name: "stacks", n: 120, per: 1m } }

data Summary { pointing: Pointing, samples: Int, first_day: time.Date, last_day: time.Date }
data Summaries is Json { stacks: List<Summary> }

fn list(_: Anyone<Readers>, request: Request) -> Summaries {
  site = settings.Given<Site>.get()
  database.read(request, state => {
    runs = all_runs(state.archive, state.changes.all().values(), site)
    stacks = runs.group_by(run => run.pointing).map((pointing, its_runs) => Summary {
      pointing,
      samples: its_runs.sum(run => state.archive.between(run.start, run.end).size),
      first_day: site.date(its_runs[0].start),
      last_day: site.date(its_runs[its_runs.size - 1].start),
    })

    Summaries { stacks }
  })
}
