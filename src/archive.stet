// Every accepted sample, as it was received. Cleaning and stacking are done on reading, so late
// samples and backdated equipment changes need no repair of what's stored.
import server/store
import ./sample { Sample }

// A change writes the whole of each row that it touches, so a row's size needs a limit.
pub const max_per_minute = 1000

pub type Outcome = added | repeated | conflicting | too_dense

// The samples of one minute share a row, since a row for each would take far more memory.
type Minute { samples: List<Sample> = [] }
  // They're in order, and no instant has two.
  claim every i in 1..@samples.size { @samples[i - 1].at < @samples[i].at }

pub Minute is store.Row

fn Minute.add(edit self, sample: Sample) -> Outcome {
  claim every kept in old @samples { @samples.has(kept) }
  claim every kept in @samples { kept == sample or (old @samples).has(kept) }
  claim if result is :added | :repeated { @samples.has(sample) }
  claim (result is :repeated) == (old @samples).has(sample)
  claim if result is :conflicting {
    any kept in old @samples { kept.at == sample.at }
  }

  claim if result is :too_dense { (old @samples).size >= 1000 }
  claim @samples.size == (old @samples).size + if result is :added { 1 } else { 0 }

  place = @samples.partition_point(stored => stored.at < sample.at)
  if @samples.get(place) is some(stored) and stored.at == sample.at {
    return if stored == sample { :repeated } else { :conflicting }
  }

  if @samples.size >= max_per_minute { return :too_dense }
  @samples.insert(place, sample)
  :added
}

// The table is private, so `add` is the only way to edit it.
pub type Archive { minutes: store.Table<Moment, Minute> = store.Table() }
pub Archive is store.Tables

pub fn Archive.new() -> Archive { Archive {} }

pub spec fn Archive.holds(self, sample: Sample) -> Bool {
  @minutes.row(sample.at.round_down(1m)) is some(minute) and minute.samples.has(sample)
}

// Each sample is in the row for its minute, where a read will look for it, and none is from before
// 1970, where reading starts. State.rules has the proof that every change keeps this true.
pub spec fn Archive.is_valid(self) -> Bool {
  every start: Moment {
    if @minutes.row(start) is some(minute) {
      every sample in minute.samples {
        sample.at.round_down(1m) == start and sample.at >= Moment.epoch()
      }
    }
  }
}

pub spec fn Archive.holds_all_of(self, earlier: Archive) -> Bool {
  every sample: Sample {
    if earlier.holds(sample) { @holds(sample) }
  }
}

pub fn Archive.add(edit self, sample: Sample) -> Outcome {
  // An accepted sample is kept, and none that was kept before is lost or changed.
  claim if result is :added | :repeated { @holds(sample) }
  claim every kept: Sample {
    if (old self).holds(kept) { @holds(kept) }
  }

  // Nothing else is added, and a sample that's sent again is known for a repeat.
  claim every kept: Sample {
    if @holds(kept) {
      (old self).holds(kept) or (kept == sample and result is :added)
    }
  }

  claim (result is :repeated) == (old self).holds(sample)

  // It's refused only if its instant is taken or its minute is full.
  claim if result is :conflicting | :too_dense {
    (old @minutes).row(sample.at.round_down(1m)) is some(minute)
      and (minute.samples.size >= 1000 or any kept in minute.samples { kept.at == sample.at })
  }

  claim if (old self).is_valid() and sample.at >= Moment.epoch() { @is_valid() }

  start = sample.at.round_down(1m)
  var minute = @minutes.get(start) else Minute {}
  outcome = minute.add(sample)
  if outcome is :added { @minutes.put(start, minute) }
  outcome
}

pub spec fn are_in_order(samples: [Sample]) -> Bool {
  every later in 0..samples.size {
    every earlier in 0..later { samples[earlier].at < samples[later].at }
  }
}

// Returns the samples from `start` up to but not including `end`, in order.
pub fn Archive.between(self, start: Moment, end: Moment) -> List<Sample> {
  claim every sample in result { start <= sample.at < end }

  // It has each of those once, and no others.
  claim if @is_valid() {
    every sample: Sample {
      result.has(sample) == (@holds(sample) and start <= sample.at < end)
    }
  }

  claim if @is_valid() { are_in_order(result) }

  var found = List<Sample>()
  for row in @minutes.all().from(start.round_down(1m)).before(end) {
    invariant if @is_valid() {
      every sample: Sample {
        found.has(sample)
          == (@holds(sample)
            and start <= sample.at < end
            and not _rest.rows_left().has(sample.at.round_down(1m)))
      }
    }

    invariant if @is_valid() { are_in_order(found) }
    invariant if @is_valid() {
      every sample in found {
        every left: Moment {
          if _rest.rows_left().has(left) { sample.at.round_down(1m) < left }
        }
      }
    }

    row.value().add_between(start, end, edit found)
  }

  found
}

fn Minute.add_between(self, start: Moment, end: Moment, edit found: List<Sample>) {
  claim found == old found + @samples.filter(sample => start <= sample.at < end)

  for sample in @samples {
    if start <= sample.at < end { found.push(sample) }
  }
}

// Returns the time of the first sample at or after `start`.
pub fn Archive.first_from(self, start: Moment) -> Moment? {
  claim if result is some(first) { first >= start }
  claim if @is_valid() and result is some(first) {
    any sample: Sample { @holds(sample) and sample.at == first }
  }

  // It passes over no sample.
  claim if @is_valid() {
    every sample: Sample {
      if @holds(sample) and sample.at >= start { result is some(first) and first <= sample.at }
    }
  }

  for row in @minutes.all().from(start.round_down(1m)) {
    invariant if @is_valid() {
      every sample: Sample {
        if @holds(sample) and sample.at >= start { _rest.rows_left().has(sample.at.round_down(1m)) }
      }
    }

    if row.value().samples.first_where(sample => sample.at >= start) is some(first) {
      return first.at
    }
  }

  none
}
