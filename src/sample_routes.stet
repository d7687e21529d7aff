// The route that the receiver posts to.
import error
import json { Json }
import server/http { Request, Response, SignedIn }
import server/saved_state
import server/verbs { Verbs }
import ./archive { Archive, max_per_minute }
import ./callers
import ./plausible { is_plausible }
import ./sample { Reported, Sample, to_thousandths }
import ./state { database }

pub fn add_routes(edit router: http.Router<Text>) {
  // A receiver may not retry, so a batch is saved even if its sender has left.
  options = http.Options { caller_kinds: [callers.receiver], max_body: 2 << 20, slow: :finish }
  router.with(options, group => group.write("POST /samples", add))
}

data Reading { at: Moment, strength: Reported }

fn Reading.sample(self) -> Sample {
  // It keeps its instant, and its strength to the nearest thousandth.
  claim result.at == @at and (F64(result.strength) - @strength * 1000.0).abs() <= 0.500001

  Sample { at: @at, strength: to_thousandths(@strength) }
}

type Readings = List<Reading> where it.size <= 10_000
data Batch is Json { samples: Readings }
data Receipt is Json { added: Int = 0, repeated: Int = 0 }

fn add(caller: SignedIn<Text>, request: Request, batch: Batch) -> Response {
  // The only reply is the store's, which comes once the change below is saved.
  claim if succeeds {
    last saved_state.Database.write returned reply and identical(reply, result)
  }

  database.write(request, caller, (state, tx) => {
    // So a batch that gets 200 is all in the archive.
    claim if succeeds {
      every reading in batch.samples { state.archive.holds(reading.sample()) }
    }

    claim gains_only(state.archive, old state.archive, batch.samples)

    http.json_of(200, add_all(edit state.archive, batch.samples, tx.now))
  })
}

// Nothing is stored that wasn't sent.
spec fn gains_only(after: Archive, before: Archive, readings: [Reading]) -> Bool {
  every kept: Sample {
    if after.holds(kept) {
      before.holds(kept) or any reading in readings { reading.sample() == kept }
    }
  }
}

// A failure undoes the whole change, so a batch is saved completely or not at all.
fn add_all(edit archive: Archive, readings: [Reading], now: Moment) -> Receipt {
  claim if succeeds {
    every reading in readings { archive.holds(reading.sample()) }
  }

  claim if succeeds { result.added + result.repeated == readings.size }
  claim archive.holds_all_of(old archive)
  claim if (old archive).is_valid() { archive.is_valid() }
  claim gains_only(archive, old archive, readings)

  var receipt = Receipt {}
  for index, reading in readings {
    if not is_plausible(reading.at, now) {
      fail error.bad_request(
        "samples[{index}] is before 2000 or in the future",
        code: "implausible_time",
      )
    }

    match archive.add(reading.sample()) {
      :added => receipt.added += 1
      :repeated => receipt.repeated += 1
      :conflicting => fail error.conflict(
        "samples[{index}] is for an instant that already has another strength",
        code: "conflicting_sample",
      )
      :too_dense => fail error.conflict(
        "samples[{index}] is in a minute that already has {max_per_minute} samples",
        code: "too_dense",
      )
    }
  }

  receipt
}
