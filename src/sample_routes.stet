// The route that the receiver posts to.
import error
import json { Json }
import server/http { Request, Response, SignedIn }
import server/verbs { Verbs }
import ./archive { Archive, max_per_minute }
import ./callers
import ./plausible { is_plausible }
import ./sample { Reported, Sample, to_thousandths }
import ./state { database }

pub fn add_routes(edit router: http.Router<Text>) {
  // A receiver may not retry, so a batch is saved even if its sender has left.
  options = http.Options { caller_kinds: [callers.receiver], max_body: 2 << 20, slow: :finish }
  router.with(options, group => group.write("POST /samples", add))
}

data Reading { at: Moment, strength: Reported }
type Readings = List<Reading> where it.size <= 10_000
data Batch is Json { samples: Readings }
data Receipt is Json { added: Int = 0, repeated: Int = 0 }

fn add(caller: SignedIn<Text>, request: Request, batch: Batch) -> Response {
  database.write(request, caller, (state, tx) => {
    http.json_of(200, add_all(edit state.archive, batch.samples, tx.now))
  })
}

// A failure undoes the whole change, so a batch is saved completely or not at all.
fn add_all(edit archive: Archive, readings: [Reading], now: Moment) -> Receipt {
  var receipt = Receipt {}
  for index, reading in readings {
    if not is_plausible(reading.at, now) {
      fail error.bad_request(
        "samples[{index}] is before 2000 or in the future",
        code: "implausible_time",
      )
    }

    match archive.add(Sample { at: reading.at, strength: to_thousandths(reading.strength) }) {
      :added => receipt.added += 1
      :repeated => receipt.repeated += 1
      :conflicting => fail error.conflict(
        "samples[{index}] is for an instant that already has another strength",
        code: "conflicting_sample",
      )
      :too_dense => fail error.conflict(
        "samples[{index}] is in a minute that already has {max_per_minute} samples",
        code: "too_dense",
      )
    }
  }

  receipt
}
