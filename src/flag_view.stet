// Flags as they're served. They name students, so these are only for members.
import format { Flat }
import json { Json }
import ./flags { Flag, Weekly }

pub data FlagView is Json {
  id: Text,
  start: Moment,
  end: Moment?,
  weekly: Weekly?,
  note: Text,
  by: Text,
}

pub fn FlagView.new(id: Str, flag: Flag) -> FlagView {
  FlagView {
    id,
    start: flag.start,
    end: flag.end,
    weekly: flag.weekly,
    note: flag.note,
    by: flag.by,
  }
}

// A flag in a stack's list, with how many of that stack's samples it covers.
pub data ListedFlag is Json { flag: Flat<FlagView>, samples: Int }

// `rows` are ids and their flags, and each has its figure in `counts`. Ties keep their order.
pub fn list_flags(rows: [(Text, Flag)], counts: [Int]) -> List<ListedFlag> {
  require counts.size == rows.size

  var listed = List<ListedFlag>()
  for index, (id, flag) in rows {
    if counts[index] > 0 {
      listed.push(ListedFlag { flag: Flat(FlagView(id, flag)), samples: counts[index] })
    }
  }

  listed.sort_by(entry => -entry.samples)
  listed
}
