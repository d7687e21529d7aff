// Flags as they're served. They name students, so these are only for members.
import format { Flat }
import json { Json }
import ./flags { Flag, Weekly }

pub data FlagView is Json {
  id: Text,
  start: Moment,
  end: Moment?,
  weekly: Weekly?,
  note: Text,
  by: Text,
}

pub fn FlagView.new(id: Str, flag: Flag) -> FlagView {
  FlagView {
    id,
    start: flag.start,
    end: flag.end,
    weekly: flag.weekly,
    note: flag.note,
    by: flag.by,
  }
}

pub spec fn FlagView.shows(self, id: Str, flag: Flag) -> Bool {
  @id == id
    and @start == flag.start
    and @end == flag.end
    and @weekly == flag.weekly
    and @note == flag.note
    and @by == flag.by
}

// A flag in a stack's list, with how many of that stack's samples it covers.
pub data ListedFlag is Json { flag: Flat<FlagView>, samples: Int }

pub spec fn has_each_once(listed: [ListedFlag]) -> Bool {
  listed.all_distinct(entry => entry.flag.value.id)
}

pub spec fn has_most_first(listed: [ListedFlag]) -> Bool {
  every later in 0..listed.size {
    every earlier in 0..later { listed[earlier].samples >= listed[later].samples }
  }
}

// `rows` are the flags in order of id, and each has its figure in `counts`. Ties go by start and
// then by id, as `GET /flags` does.
pub fn list_flags(rows: [(Text, Flag)], counts: [Int]) -> List<ListedFlag> {
  require counts.size == rows.size

  claim every entry in result {
    entry.samples > 0 and any index in 0..rows.size {
      entry.flag.value.shows(rows[index].0, rows[index].1) and entry.samples == counts[index]
    }
  }

  claim every index in 0..rows.size {
    if counts[index] > 0 {
      any entry in result { entry.flag.value.id == rows[index].0 }
    }
  }

  claim if rows.all_distinct(row => row.0) { has_each_once(result) }
  claim has_most_first(result)

  var listed = List<ListedFlag>()
  for index, (id, flag) in rows {
    if counts[index] > 0 {
      listed.push(ListedFlag { flag: Flat(FlagView(id, flag)), samples: counts[index] })
    }
  }

  listed.sort_by(entry => (-entry.samples, entry.flag.value.start))
  listed
}
