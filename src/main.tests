// These tests run the real server on a simulated network, disk and clock, which starts just after
// 2027-03-01T09:00:00Z.
import json
import tasks
import server/scenarios { Reply, TestClient, anonymous, as_user, power_loss, start }
import ./fake_sky { Sky, Source, between }
import ./helpers { clock_time, moment }
import ./skies { calibration, from_may, the_star }

with scenarios

fn with_server(scene: fn()) {
  scenarios.run(
    main,
    settings: [
      "LONGITUDE=-74",
      "TIME_ZONE=America/New_York",
      "RECEIVER_TOKENS=roof:roof-0123456789abcdef",
      "MEMBER_TOKENS=ann:ann-0123456789abcdef,bo:bo-0123456789abcdef",
    ],
    scene,
  )
}

fn signed_in(name: Str) -> TestClient {
  as_user(name).with_header("authorization", "Bearer {name}-0123456789abcdef")
}

const new_year = moment("2027-01-01T00:00:00-05:00")
const may_day = moment("2024-05-01T00:00:00-04:00")

fn post_samples(readings: [(Moment, F64)], name: Str = "roof") -> Reply {
  items = readings.map(((at, strength)) => "\{\"at\":\"{at}\",\"strength\":{strength}}")
  signed_in(name).post("/samples", "\{\"samples\":[{items.join(",")}]}")
}

test "a sample outlasts a power loss, and isn't counted again" {
  with_server(() => {
    expect post_samples([(new_year, -70.5)]).body == `{"added":1,"repeated":0}`
    power_loss()
    start([])
    reply = post_samples([(new_year + 1s, -70.0), (new_year, -70.5), (new_year + 1s, -70.0)])
    expect reply.body == `{"added":1,"repeated":2}`
  })
}

test "one bad sample refuses its whole batch" {
  (at, strength, status) = each(
    (new_year, 2.0, 409),
    (Moment.epoch(), 1.0, 400),
    (new_year + 24h * 60, 1.0, 400),
    (new_year + 1s, 1_000_001.0, 400),
  )

  with_server(() => {
    expect post_samples([(new_year, 1.0), (at, strength)]).status() == status
    expect post_samples([(new_year, 3.0)]).int_at("added") == 1
  })
}

test "a full minute takes repeats, but nothing new" {
  with_server(() => {
    expect post_samples(List.filled_by(1000, i => (new_year + 10ms * i, 1.0))).status() == 200
    expect post_samples([(new_year + 59s, 1.0)]).text_at("error") == "too_dense"
    expect post_samples([(new_year, 1.0), (new_year + 1m, 1.0)]).body == `{"added":1,"repeated":1}`
  })
}

test "only the receiver posts samples" {
  with_server(() => {
    expect anonymous().post("/samples", `{"samples":[]}`).status() == 401
    expect post_samples([(new_year, 1.0)], "ann").status() == 401
    expect post_samples([(new_year, 1.0)], "stranger").status() == 401
  })
}

test "of two strengths sent at once for one instant, only one is accepted" {
  with_server(() => {
    statuses =
      simulate(only: [], () => tasks.map_index(2, i => post_samples([(new_year, F64(i))]).status()))
    expect statuses.sorted() == [200, 409]
  })
}

test "whatever fails, a batch is saved whole or not at all, and is kept once it's accepted" {
  with_server(() => {
    batch = [(new_year, 1.0), (new_year + 1h, 2.0)]
    first = simulate(() => post_samples(batch))
    repeated = post_samples(batch).int_at("repeated")
    expect repeated == 2 or (repeated == 0 and first.end is not :status(200))
  })
}

fn log_move(at: Moment, azimuth: Int, elevation: Int, name: Str = "ann") -> Reply {
  angles = json.object().put("azimuth", azimuth).put("elevation", elevation)
  body = json.object().put("at", "{at}").put("note", "moved").object("moved_to", angles)
  signed_in(name).post("/changes", body.finish())
}

test "changes are listed by when they happened, and can be withdrawn" {
  with_server(() => {
    bo = signed_in("bo")
    expect bo.post("/changes", `{"note":"new amplifier"}`).status() == 201
    id = log_move(new_year, 360, 45).text_at("id")
    power_loss()
    start([])

    log = bo.get("/changes")
    expect log.json_at("changes.0.moved_to") == `{"azimuth":0.00,"elevation":45.00}`
    expect log.text_at("changes.0.by") == "ann" and log.text_at("changes.1.by") == "bo"

    expect bo.delete("/changes/{id}").status() == 204
    expect bo.delete("/changes/{id}").status() == 404
    expect bo.get("/changes").int_at("changes.size") == 1
  })
}

fn log_change(at: Moment, note: Str) -> Reply {
  signed_in("ann").post("/changes", json.object().put("at", "{at}").put("note", note).finish())
}

test "the log comes in pages of 200, in order of time" {
  with_server(() => {
    for number in reverse 0..201 {
      expect log_change(may_day + 1m * number, "{number}").status() == 201
    }

    first = signed_in("ann").get("/changes")
    expect first.int_at("changes.size") == 200
    for number in 0..200 { expect first.text_at("changes.{number}.note") == "{number}" }

    last = signed_in("ann").get("/changes?cursor={first.text_at("next")}")
    expect last.int_at("changes.size") == 1 and last.text_at("changes.0.note") == "200"
    expect not last.contains(`"next"`)
  })
}

test "a change's note has from 1 to 2,000 bytes" {
  with_server(() => {
    longest = "é".repeat(1000)
    expect log_change(may_day, longest).status() == 201
    expect log_change(may_day, "{longest}x").status() == 400
    expect log_change(may_day, "").status() == 400
  })
}

test "a move needs a real direction and a plausible time" {
  with_server(() => {
    expect log_move(new_year, 361, 45).status() == 400
    expect log_move(new_year, 0, 91).status() == 400
    expect log_move(new_year + 24h * 60, 0, 45).text_at("error") == "implausible_time"
  })
}

test "when two members log a move for the same instant, only one is accepted" {
  with_server(() => {
    names = ["ann", "bo"]
    statuses = simulate(
      only: [],
      () => tasks.map_index(2, i => log_move(new_year, i, 45, names[i]).status()),
    )
    expect statuses.sorted() == [201, 409]
  })
}

test "only members read or change the log" {
  with_server(() => {
    id = log_move(new_year, 180, 45).text_at("id")
    for outsider in [anonymous(), signed_in("roof"), signed_in("stranger")] {
      expect outsider.get("/changes").status() == 401
      expect outsider.post("/changes", `{"note":"hello"}`).status() == 401
      expect outsider.delete("/changes/{id}").status() == 401
    }
  })
}

test "samples follow a backdated move, and go back when it's withdrawn" {
  with_server(() => {
    expect anonymous().get("/stacks").body == `{"stacks":[]}`
    _ = post_samples(List.filled_by(72, hour => (new_year + 1h * hour, 1.0)))
    id = log_move(new_year + 30h, 180, 45).text_at("id")
    _ = log_move(new_year + 40h, 123, 90)

    listed = anonymous().get("/stacks")
    expect listed.int_at("stacks.size") == 2
    expect listed.int_at("stacks.0.samples") == 62 and listed.int_at("stacks.1.samples") == 10
    expect listed.text_at("stacks.0.first_day") == "2027-01-01"
    expect listed.text_at("stacks.0.last_day") == "2027-01-03"

    _ = signed_in("ann").delete("/changes/{id}")
    expect anonymous().get("/stacks").int_at("stacks.0.samples") == 72
  })
}

test "a stack has the leveled average of the chosen days, without their spikes" {
  with_server(() => {
    // The noon hour is 1 above the baseline on the first day, and 2 above it on the second.
    var readings = List.filled_by(2880, minute => {
      day = F64(minute / 1440)
      (
        new_year + 1m * minute,
        -70.0 + 5.0 * day + if minute / 60 % 24 == 12 { day + 1.0 } else { 0.0 },
      )
    })

    readings[1].1 = 40.0
    _ = post_samples(readings)

    both = anonymous().get("/stacks/0/90")
    expect both.int_at("samples") == 2880 and both.int_at("star.size") == 360
    expect both.json_at("clock.0")
      == `{"time":"00:00","level":0,"samples":8,"flagged":0,"spikes":1}`
    expect both.json_at("clock.181")
      == `{"time":"12:04","level":1.5,"samples":8,"flagged":0,"spikes":0}`
    expect anonymous().get("/stacks/0/90?to=2027-01-01").json_at("clock.181.level") == "1"
    expect anonymous().get("/stacks/0/90?from=2027-01-02").json_at("clock.181.level") == "2"
  })
}

test "an empty bin has no level, and an empty stack isn't found" {
  with_server(() => {
    _ = log_move(new_year, 180, 45)
    _ = post_samples([(new_year, 1.0)])
    expect anonymous().get("/stacks/180.00/45").json_at("clock.1.level") == "null"
    for path in ["0/90", "180/45.01", "180/91", "180/45?from=2027-01-02"] {
      expect anonymous().get("/stacks/{path}").status() == 404
    }
  })
}

fn post_all(readings: [(Moment, F64)]) {
  for batch in readings.chunks(5000) { expect post_samples(batch).status() == 200 }
}

// It crosses half its height between two bins, so noise doesn't decide which is its edge.
const crisp_star = Source { timescale: :star, hour: 20.0, minutes: 63.0 }

// It fills exactly ten bins of the clock curve.
const lunch = between("11:40", "12:20", 3.0)

test "bumps are undecided after a week, and decided after a month" {
  readings = Sky { days: 30, gap: 2m, sources: [crisp_star, lunch] }.readings()
  with_server(() => {
    post_all(readings[..7 * 720])
    early = anonymous().get("/stacks/0/90")
    expect early.int_at("bumps.size") == 2
    for bump in ["bumps.0", "bumps.1"] {
      expect early.text_at("{bump}.verdict") == "undecided"
      expect early.text_at("{bump}.reason") == "too_little_drift"
    }

    post_all(readings[7 * 720..])
    late = anonymous().get("/stacks/0/90")
    expect late.int_at("days") == 30 and late.int_at("bumps.size") == 2
    expect late.text_at("bumps.0.verdict") == "local" and late.text_at("bumps.0.time") == "12:00"
    expect late.text_at("bumps.1.verdict") == "sky" and late.text_at("bumps.1.time") == "20:00"
    expect late.int_at("bumps.0.width_seconds") == 2640 and late.int_at("bumps.0.days_needed") == 12
  })
}

test "days at another pointing don't help to decide a bump" {
  sky = Sky { days: 24, gap: 2m, sources: [crisp_star] }
  with_server(() => {
    post_all(sky.readings())
    expect anonymous().get("/stacks/0/90").text_at("bumps.0.verdict") == "sky"

    _ = log_move(sky.start + 24h * 12, 180, 89)
    for path in ["/stacks/0/90", "/stacks/180/89"] {
      half = anonymous().get(path)
      expect half.int_at("days") == 12 and half.text_at("bumps.0.verdict") == "undecided"
    }
  })
}

fn number_at(reply: Reply, path: Str) -> F64 {
  reply.json_at(path).to_float() else panic("that's a number")
}

// Its only bump is `sky`, within 8 minutes of that hour and 10% of that height.
fn expect_just_a_star(stack: Reply, hour: Int, height: F64) {
  expect stack.int_at("bumps.size") == 1 and stack.text_at("bumps.0.verdict") == "sky"
  expect (clock_time(stack.text_at("bumps.0.time")).minute - 60 * hour).abs() <= 8
  expect (number_at(stack, "bumps.0.height") / height - 1.0).abs() <= 0.1
}

test "two daily dips, one across midnight, stay in the clock curve and leave just the star" {
  set_time_limit(120s)
  sky = from_may(120, [the_star, calibration, between("23:40", "00:20", -4.0)])
  with_server(() => {
    post_all(sky.readings())
    stack = anonymous().get("/stacks/0/90")
    expect stack.int_at("samples") == 172_800
    expect_just_a_star(stack, 5, 1.0)
    for (bin, time, level) in [(46, "03:04", -10.0), (2, "00:08", -4.0)] {
      expect stack.text_at("clock.{bin}.time") == time
      expect (number_at(stack, "clock.{bin}.level") - level).abs() <= 0.2
    }
  })
}

test "a star that triples is sky just while the change is in the log" {
  set_time_limit(120s)
  june_10 = moment("2024-06-10T00:00:00-04:00")
  sky = Sky { ..from_may(120, [the_star]), star_gains: [(june_10 - may_day, 3.0)] }
  with_server(() => {
    post_all(sky.readings())
    id = log_change(june_10, "new amplifier").text_at("id")
    logged = anonymous().get("/stacks/0/90")
    expect_just_a_star(logged, 5, 2.33)

    expect signed_in("ann").delete("/changes/{id}").status() == 204
    withdrawn = anonymous().get("/stacks/0/90")
    expect withdrawn.int_at("bumps.size") == 1
    expect withdrawn.text_at("bumps.0.verdict") == "undecided"
    expect withdrawn.text_at("bumps.0.reason") == "not_repeated"

    _ = log_change(june_10, "new amplifier")
    expect anonymous().get("/stacks/0/90").body == logged.body
  })
}

test "going back to a pointing continues its stack, and each pointing has just its own star" {
  set_time_limit(120s)
  sky = from_may(90, [
    Source { ..the_star, schedule: :between_days(0, 29) },
    Source { ..the_star, hour: 14.0, schedule: :between_days(30, 59) },
    Source { ..the_star, height: 2.0, schedule: :between_days(60, 89) },
  ])

  with_server(() => {
    post_all(sky.readings())
    _ = log_move(moment("2024-05-31T00:00:00-04:00"), 180, 60)
    _ = log_move(moment("2024-06-30T00:00:00-04:00"), 0, 90)
    (up, tilted) = (anonymous().get("/stacks/0/90"), anonymous().get("/stacks/180/60"))
    expect up.int_at("days") == 60 and tilted.int_at("days") == 30
    expect_just_a_star(up, 5, 1.5)
    expect_just_a_star(tilted, 14, 1.0)
  })
}

test "a new longitude refolds the stored samples in star time, and not in clock time" {
  with_server(() => {
    post_all(from_may(30, [the_star]).readings())
    before = anonymous().get("/stacks/0/90")
    expect_just_a_star(before, 5, 1.0)

    start(["LONGITUDE=-59"])
    after = anonymous().get("/stacks/0/90")
    expect_just_a_star(after, 6, 1.0)
    expect after.json_at("clock") == before.json_at("clock")
  })
}

test "dates in the wrong order select no samples, and a date that doesn't exist is refused" {
  with_server(() => {
    post_all(from_may(30, [the_star]).readings())
    backward = anonymous().get("/stacks/0/90?from=2024-05-10&to=2024-05-09")
    expect backward.status() == 404 and backward.text_at("error") == "no_samples"
    expect anonymous().get("/stacks/0/90?from=2024-02-30").status() == 400
  })
}

// Few enough instants that samples and changes often share one. They're around the midnights of a
// day that has 25 hours.
data Slot { number: Int } where 0 <= number < 8

fn Slot.at(self) -> Moment {
  moment("2026-11-01T00:00:00-04:00") + [-1s, 0s, 30s, 90m, 150m, 25h - 1s, 25h, 25h + 1s][@number]
}

fn Slot.date(self) -> Text {
  match @number {
    0 => "2026-10-31"
    1..=5 => "2026-11-01"
    else => "2026-11-02"
  }
}

// 01:30 comes twice.
fn Slot.clock_bin(self) -> Int { [359, 0, 0, 22, 22, 359, 0, 0][@number] }

// Mean sidereal time at 74° west is 01:45:51 as that day begins.
fn Slot.star_bin(self) -> Int { [26, 26, 26, 49, 64, 42, 42, 42][@number] }

type Step =
  | send(Slot, Slot, Bool)
  | move(Slot, Bool)
  | withdraw_oldest
  | flag(Slot, Slot)
  | unflag_oldest
  | lose_power

type Steps = List<Step> where it.size <= 10

data Move { id: Text, slot: Slot, elevation: Int }
data Flagged { id: Text, start: Slot, end: Slot }

fn Flagged.count_among(self, slots: [Slot]) -> Int {
  slots.count(slot => @start.number <= slot.number < @end.number)
}

// What the server should hold, with each sample's strength.
data Model { samples: Map<Int, F64> = Map(), moves: List<Move> = [], flags: List<Flagged> = [] }

fn Model.take_step(edit self, step: Step) {
  match step {
    :send(first, second, is_strong) => {
      strength = if is_strong { 2.0 } else { 1.0 }
      reply = post_samples([(first.at(), strength), (second.at(), strength)])
      conflicts = [first, second].any(slot => (@samples.get(slot.number) else strength) != strength)
      expect reply.status() == if conflicts { 409 } else { 200 }
      if conflicts { return }

      known = @samples.size
      for slot in [first, second] { @samples[slot.number] = strength }
      expect reply.int_at("added") == @samples.size - known
    }
    :move(slot, is_up) => {
      elevation = if is_up { 90 } else { 45 }
      reply = log_move(slot.at(), 0, elevation)
      is_taken = @moves.any(move => move.slot == slot)
      expect reply.status() == if is_taken { 409 } else { 201 }
      if not is_taken {
        @moves.push(Move { id: reply.text_at("id"), slot, elevation })
      }
    }
    :withdraw_oldest => if not @moves.is_empty() {
      expect signed_in("bo").delete("/changes/{@moves.remove(0).id}").status() == 204
    }
    :flag(start, end) => {
      reply = flag_between(start.at(), end.at())
      expect reply.status() == if start.number < end.number { 201 } else { 400 }
      if reply.status() == 201 { @flags.push(Flagged { id: reply.text_at("id"), start, end }) }
    }
    :unflag_oldest => if not @flags.is_empty() {
      expect signed_in("bo").delete("/flags/{@flags.remove(0).id}").status() == 204
    }
    :lose_power => {
      power_loss()
      start([])
    }
  }
}

fn Model.slots_at(self, elevation: Int) -> List<Slot> {
  @samples.keys().sorted().map(number => Slot { number }).filter(slot => {
    earlier = @moves.filter(move => move.slot.number <= slot.number)
    (earlier.max_by(move => move.slot.number)?.elevation else 90) == elevation
  })
}

fn Model.is_flagged(self, slot: Slot) -> Bool {
  @flags.any(flag => flag.start.number <= slot.number < flag.end.number)
}

fn Model.expect_stack(self, elevation: Int, query: Str, slots: [Slot]) {
  reply = anonymous().get("/stacks/0/{elevation}{query}")
  expect reply.status() == if slots.is_empty() { 404 } else { 200 }
  if slots.is_empty() { return }

  expect reply.json_at("pointing") == "\{\"azimuth\":0.00,\"elevation\":{elevation}.00}"
  expect reply.int_at("samples") == slots.size
  flagged = slots.filter(slot => @is_flagged(slot))
  unflagged = slots.filter(slot => not @is_flagged(slot))
  expect reply.int_at("flagged") == flagged.size
  expect reply.int_at("days") == unflagged.chunks_by(slot => slot.date()).size
  for slot in slots {
    (star, clock) = (slot.star_bin(), slot.clock_bin())
    expect reply.int_at("star.{star}.samples") == slots.count(other => other.star_bin() == star)
    expect reply.int_at("clock.{clock}.samples") == slots.count(other => other.clock_bin() == clock)
    expect reply.int_at("star.{star}.flagged") == flagged.count(other => other.star_bin() == star)
    expect reply.int_at("clock.{clock}.flagged")
      == flagged.count(other => other.clock_bin() == clock)
  }

  @expect_flags(signed_in("ann").get("/stacks/0/{elevation}{query}"), slots)
}

fn Model.expect_flags(self, stack: Reply, slots: [Slot]) {
  covering = @flags.filter(flag => flag.count_among(slots) > 0)
  expect stack.int_at("flags.size") == covering.size
  for index, flag in covering.sorted_by(flag => (-flag.count_among(slots), flag.start.number)) {
    expect stack.text_at("flags.{index}.id") == flag.id
    expect stack.int_at("flags.{index}.samples") == flag.count_among(slots)
  }
}

fn Model.expect_served(self) {
  listed = anonymous().get("/stacks")
  var stacks = List<(Int, List<Slot>)>()
  for elevation in [90, 45] {
    slots = @slots_at(elevation)
    @expect_stack(elevation, "", slots)
    one_day = slots.filter(slot => slot.date() == "2026-11-01")
    @expect_stack(elevation, "?from=2026-11-01&to=2026-11-01", one_day)
    if not slots.is_empty() { stacks.push((elevation, slots)) }
  }

  expect listed.int_at("stacks.size") == stacks.size
  for index, (elevation, slots) in stacks.sorted_by(stack => stack.1[0].number) {
    expect listed.json_at("stacks.{index}.pointing.elevation") == "{elevation}.00"
    expect listed.int_at("stacks.{index}.samples") == slots.size
    expect listed.int_at("stacks.{index}.flagged") == slots.count(slot => @is_flagged(slot))
    expect listed.text_at("stacks.{index}.first_day") == slots[0].date()
    expect listed.text_at("stacks.{index}.last_day") == slots[slots.size - 1].date()
  }
}

fn expect_agreement(steps: [Step]) {
  with_server(() => {
    var model = Model {}
    for step in steps {
      model.take_step(step)
      model.expect_served()
    }
  })
}

test "the server agrees with a plain list of samples, moves and flags" (steps: Steps) {
  set_time_limit(120s)
  expect_agreement(steps)
}

// Generated steps seldom fill every slot, or meet both kinds of conflict.
test "the server agrees with the plain list when moves and samples share instants" {
  slots = List.filled_by(8, number => Slot { number })
  expect_agreement([
    :move(slots[6], true),
    :send(slots[7], slots[0], false),
    :send(slots[2], slots[0], true),
    :send(slots[2], slots[1], true),
    :move(slots[2], false),
    :move(slots[2], true),
    :send(slots[4], slots[4], false),
    :send(slots[3], slots[7], false),
    :lose_power,
    :send(slots[6], slots[5], true),
    :withdraw_oldest,
    :withdraw_oldest,
  ])
}

test "the server agrees with the plain list when flags overlap, and come before their samples" {
  slots = List.filled_by(8, number => Slot { number })
  expect_agreement([
    :flag(slots[0], slots[4]),
    :send(slots[0], slots[3], false),
    :send(slots[4], slots[6], false),
    :flag(slots[3], slots[6]),
    :move(slots[4], false),
    :lose_power,
    :send(slots[1], slots[5], true),
    :unflag_oldest,
    :unflag_oldest,
  ])
}

test "a read that races a batch and a move sees all or none of each" {
  with_server(() => {
    _ = post_samples([(new_year, 1.0), (new_year + 2h, 1.0)])
    replies = simulate(only: [], () => tasks.map_index(3, caller => match caller {
      0 => post_samples([1h, 61m, 62m, 3h].map(delay => (new_year + delay, 1.0)))
      1 => log_move(new_year + 90m, 180, 45)
      else => anonymous().get("/stacks/0/90")
    }))

    // It saw neither, just the batch, just the move, or both.
    expect replies.map(reply => reply.status()) == [200, 201, 200]
    expect replies[2].int_at("samples") is 2 | 6 | 1 | 4
    expect anonymous().get("/stacks/0/90").int_at("samples") == 4
    expect anonymous().get("/stacks/180/45").int_at("samples") == 2
  })
}

// `fields` are those of a JSON object, apart from the note.
fn post_flag(fields: Str, name: Str = "ann") -> Reply {
  signed_in(name).post("/flags", "\{\"note\":\"bad\",{fields}}")
}

fn flag_between(start: Moment, end: Moment, name: Str = "ann") -> Reply {
  post_flag("\"start\":\"{start}\",\"end\":\"{end}\"", name)
}

fn flag_weekly(start: Moment, weekly: Str) -> Reply {
  post_flag("\"start\":\"{start}\",\"weekly\":{weekly}")
}

const school_hours = `{"days":["mon","tue","wed","thu","fri"],"from":"07:30","to":"15:30"}`

test "flags are listed by their start, outlast a power loss, and can be withdrawn" {
  with_server(() => {
    next_year = flag_between(new_year + 24h * 365, new_year + 24h * 366, "bo")
    expect next_year.status() == 201 and next_year.text_at("by") == "bo"
    expect next_year.text_at("start") == "2028-01-01T05:00:00.000Z"
    expect next_year.text_at("end") == "2028-01-02T05:00:00.000Z"
    school = flag_weekly(moment("2000-01-01T00:00:00Z"), school_hours)
    expect school.json_at("weekly") == school_hours and school.text_at("note") == "bad"
    power_loss()
    start([])

    bo = signed_in("bo")
    expect bo.get("/flags").body == "\{\"flags\":[{school.body},{next_year.body}]}"
    expect bo.delete("/flags/{school.text_at("id")}").status() == 204
    expect bo.delete("/flags/{school.text_at("id")}").status() == 404
    expect bo.get("/flags").body == "\{\"flags\":[{next_year.body}]}"
  })
}

test "a flag may be as far in the future as can be written" {
  with_server(() => {
    far = post_flag(`"start":"9999-12-31T23:59:58-05:00","end":"9999-12-31T23:59:59-05:00"`)
    power_loss()
    start([])
    expect signed_in("ann").get("/flags").json_at("flags.0") == far.body
  })
}

test "a flag that makes no sense is refused, and isn't stored" {
  with_server(() => {
    ann = signed_in("ann")
    refusals = [
      post_flag(`"end":"2027-01-01T00:00:00Z"`),
      post_flag(`"start":"1999-12-31T23:59:59.999999Z"`),
      flag_between(new_year, new_year),
      flag_between(new_year, new_year - 1us),
      flag_weekly(new_year, `{"days":[],"from":"07:30","to":"15:30"}`),
      flag_weekly(new_year, `{"days":["monday"],"from":"07:30","to":"15:30"}`),
      flag_weekly(new_year, `{"from":"07:30","to":"15:30"}`),
      flag_weekly(new_year, `{"days":["mon"],"from":"07:30","to":"24:00"}`),
      flag_weekly(new_year, `{"days":["mon"],"from":"07:30:00","to":"15:30"}`),
      flag_weekly(new_year, `{"days":["mon"],"from":450,"to":"15:30"}`),
      flag_weekly(new_year, `{"days":["mon"],"from":"07:30"}`),
      ann.post("/flags", `{"start":"2027-01-01T00:00:00Z","note":""}`),
      ann.post(
        "/flags",
        json.object().put("start", "{new_year}").put("note", "x".repeat(2001)).finish(),
      ),
    ]

    for reply in refusals { expect reply.status() == 400 }
    expect ann.get("/flags").body == `{"flags":[]}`
  })
}

test "only members read, post or withdraw flags" {
  with_server(() => {
    id = flag_weekly(new_year, school_hours).text_at("id")
    for outsider in [anonymous(), signed_in("roof"), signed_in("stranger")] {
      expect outsider.get("/flags").status() == 401
      expect outsider.post("/flags", `{"note":"bad","start":"2027-01-01T00:00:00Z"}`).status()
        == 401
      expect outsider.delete("/flags/{id}").status() == 401
    }

    expect signed_in("ann").get("/flags").int_at("flags.size") == 1
  })
}

test "of two members who race for the thousandth flag, one gets it, and the pages list them all" {
  set_time_limit(120s)
  with_server(() => {
    var ids = List.filled_by(999, _ => flag_weekly(new_year, school_hours).text_at("id"))
    names = ["ann", "bo"]
    replies = tasks.map_index(2, i => flag_between(new_year + 1h, new_year + 2h, names[i]))
    expect replies.map(reply => reply.status()).sorted() == [201, 409]
    ids += replies.filter(reply => reply.status() == 201).map(reply => reply.text_at("id"))

    var listed = List<Text>(), cursor = ""
    for number in 1..=5 {
      page = signed_in("ann").get("/flags?cursor={cursor}")
      for index in 0..200 { listed.push(page.text_at("flags.{index}.id")) }
      if number < 5 { cursor = page.text_at("next") }
    }

    expect listed == ids
  })
}

fn steady_readings(start: Moment, minutes: Int) -> List<(Moment, F64)> {
  List.filled_by(minutes, minute => (start + 1m * minute, -70.0))
}

test "a flagged stretch has no level, and starts no new baseline" {
  readings = List.filled_by(1440, minute => {
    (may_day + 1m * minute, if minute < 360 { -70.0 } else if minute < 1200 { 0.0 } else { -69.0 })
  })

  with_server(() => {
    post_all(readings)
    _ = flag_between(may_day + 6h, may_day + 20h)
    stack = anonymous().get("/stacks/0/90")
    expect stack.int_at("samples") == 1440 and stack.int_at("flagged") == 840
    for bin in 0..360 {
      level = if bin < 90 { "0" } else if bin < 300 { "null" } else { "1" }
      expect stack.json_at("clock.{bin}.level") == level and stack.int_at("clock.{bin}.spikes") == 0
    }
  })
}

test "weekly hours follow the clocks when they change" {
  with_server(() => {
    saturday_night = `{"days":["sat"],"from":"22:00","to":"02:30"}`
    _ = flag_weekly(moment("2024-01-01T00:00:00-05:00"), saturday_night)
    post_all(steady_readings(moment("2024-11-02T00:00:00-04:00"), 4380))
    post_all(steady_readings(moment("2024-03-09T00:00:00-05:00"), 4260))

    back = anonymous().get("/stacks/0/90?from=2024-11-02&to=2024-11-04")
    expect back.int_at("samples") == 4380 and back.int_at("flagged") == 330
    expect back.int_at("clock.15.samples") == 16 and back.int_at("clock.15.flagged") == 8
    forward = anonymous().get("/stacks/0/90?from=2024-03-09&to=2024-03-11")
    expect forward.int_at("samples") == 4260 and forward.int_at("flagged") == 240
  })
}

test "a stack with only flagged samples has no days, bumps or levels" {
  with_server(() => {
    post_all(steady_readings(may_day, 2880))
    _ = post_flag(`"start":"2024-05-01T00:00:00-04:00"`)
    stack = anonymous().get("/stacks/0/90")
    expect stack.int_at("samples") == 2880 and stack.int_at("flagged") == 2880
    expect stack.int_at("days") == 0 and stack.json_at("bumps") == "[]"
    expect stack.body.count(`"level":null`) == 720
  })
}

test "a read that races a batch, a flag and a withdrawal sees all or none of each" {
  with_server(() => {
    _ = post_samples([(new_year, 1.0), (new_year + 1h, 1.0), (new_year + 61m, 1.0)])
    id = flag_between(new_year, new_year + 1m).text_at("id")
    replies = simulate(only: [], () => tasks.map_index(5, caller => match caller {
      0 => post_samples([62m, 63m, 64m, 65m].map(delay => (new_year + delay, 1.0)))
      1 => flag_between(new_year + 1h, new_year + 2h)
      2 => signed_in("bo").delete("/flags/{id}")
      3 => anonymous().get("/stacks/0/90")
      else => signed_in("ann").get("/stacks/0/90")
    }))

    expect replies.map(reply => reply.status()) == [200, 201, 204, 200, 200]
    seen = (replies[3].int_at("samples"), replies[3].int_at("flagged"))
    expect seen is (3, 0 | 1 | 2 | 3) | (7, 0 | 1 | 6 | 7)
    expect anonymous().get("/stacks/0/90").int_at("flagged") == 6

    // The two flags don't overlap, so a list from the same moment adds up to `flagged`.
    stack = replies[4]
    figures = List.filled_by(stack.int_at("flags.size"), i => stack.int_at("flags.{i}.samples"))
    expect figures.sum() == stack.int_at("flagged")
  })
}

test "ignoring a flag or withdrawing it gives the very reply from before it" {
  sky = Sky { days: 4, gap: 2m, sources: [crisp_star, lunch] }
  with_server(() => {
    post_all(sky.readings())
    paths = ["/stacks/0/90?", "/stacks/0/90?from=2026-11-10&to=2026-11-11&"]
    before = paths.map(path => anonymous().get(path).body)
    id = flag_weekly(sky.start, school_hours).text_at("id")
    for index, path in paths {
      expect anonymous().get(path).int_at("flagged") == [960, 480][index]
      expect anonymous().get("{path}flags=ignore").body == before[index]
    }

    _ = signed_in("bo").delete("/flags/{id}")
    expect paths.map(path => anonymous().get(path).body) == before
  })
}

test "`flags` can only be `ignore`" {
  with_server(() => {
    _ = post_samples([(new_year, 1.0)])
    expect anonymous().get("/stacks/0/90?flags=ignore&from=").status() == 200
    for value in ["no", "", "Ignore", "ignore,no", "ignore&flags=no"] {
      expect anonymous().get("/stacks/0/90?flags={value}").status() == 400
    }
  })
}

test "a flag covers every pointing, and the list counts it for each" {
  with_server(() => {
    post_all(steady_readings(may_day, 2880))
    _ = log_move(may_day + 24h, 180, 60)
    _ = flag_between(may_day + 23h, may_day + 24h + 30m)
    listed = anonymous().get("/stacks")
    for index, (path, flagged, day) in [("0/90", 60, "2024-05-01"), ("180/60", 30, "2024-05-02")] {
      expect listed.int_at("stacks.{index}.samples") == 1440
      expect listed.int_at("stacks.{index}.flagged") == flagged
      expect listed.text_at("stacks.{index}.first_day") == day
      expect listed.text_at("stacks.{index}.last_day") == day
      expect anonymous().get("/stacks/{path}").int_at("flagged") == flagged
    }
  })
}

// `posted` has each flag's reply to `POST /flags`, with the figure that it should have.
fn expect_listed(stack: Reply, posted: [(Reply, Int)]) {
  entries = posted.map(((flag, samples)) => "{flag.body.trim_suffix("}")},\"samples\":{samples}}")
  expect stack.json_at("flags") == "[{entries.join(",")}]"
}

test "each pointing lists just the flags that cover its own samples" {
  with_server(() => {
    post_all(steady_readings(may_day, 2880))
    _ = log_move(may_day + 24h, 180, 60)
    midnight = flag_between(may_day + 23h, may_day + 24h + 30m)
    noon = flag_between(may_day + 36h, may_day + 36h + 45m)
    expect_listed(signed_in("bo").get("/stacks/0/90"), [(midnight, 60)])
    expect_listed(signed_in("bo").get("/stacks/180/60"), [(noon, 45), (midnight, 30)])
  })
}

test "a flag between two samples is only listed once one is posted inside it" {
  with_server(() => {
    post_all(steady_readings(may_day, 1440))
    afternoon = flag_between(may_day + 15h, may_day + 16h)
    morning = flag_between(may_day + 9h, may_day + 10h)
    brief = flag_between(may_day + 570m + 10s, may_day + 570m + 50s)
    expect_listed(signed_in("bo").get("/stacks/0/90"), [(morning, 60), (afternoon, 60)])

    post_all([(may_day + 570m + 30s, -70.0)])
    stack = signed_in("bo").get("/stacks/0/90")
    expect stack.int_at("flagged") == 121
    expect_listed(stack, [(morning, 61), (afternoon, 60), (brief, 1)])
  })
}

test "a sample counts for each flag that covers it, on the night that the clocks go back" {
  with_server(() => {
    post_all(steady_readings(moment("2024-11-02T00:00:00-04:00"), 4380))
    saturday_night = `{"days":["sat"],"from":"22:00","to":"02:30"}`
    weekly = flag_weekly(moment("2024-01-01T00:00:00-05:00"), saturday_night)
    endless = post_flag(`"start":"2024-11-03T00:00:00-04:00"`)
    stack = signed_in("bo").get("/stacks/0/90")
    expect stack.int_at("flagged") == 3060
    expect_listed(stack, [(endless, 2940), (weekly, 330)])
  })
}

test "flags with equal figures are in the order of `GET /flags`, even with one start" {
  with_server(() => {
    _ = post_samples([(new_year, 1.0)])
    for number in 0..30 {
      _ = flag_between(new_year - 1us * (number % 3), new_year + 1h)
    }

    (flags, stack) = (signed_in("bo").get("/flags"), signed_in("bo").get("/stacks/0/90"))
    expect stack.int_at("flags.size") == 30
    for index in 0..30 {
      expect stack.text_at("flags.{index}.id") == flags.text_at("flags.{index}.id")
    }
  })
}

test "anyone reads the same stack as a member, but only a member sees its flags" {
  sky = Sky { days: 4, gap: 2m, sources: [crisp_star, lunch] }
  with_server(() => {
    post_all(sky.readings())
    school = flag_weekly(sky.start, school_hours)
    stack = signed_in("bo").get("/stacks/0/90")
    expect_listed(stack, [(school, 960)])

    without_list = stack.body.replace("\"flags\":{stack.json_at("flags")},", "")
    for outsider in [anonymous(), signed_in("roof"), signed_in("stranger")] {
      reply = outsider.get("/stacks/0/90")
      expect reply.status() == 200 and reply.body == without_list
      expect not reply.contains(`"flags"`) and not reply.contains(school.text_at("id"))
      expect_listed(outsider.get("/stacks/0/90?flags=ignore"), [])
    }
  })
}

test "a member's reads count toward their address's limit, as anyone's do" {
  with_server(() => {
    for _ in 0..60 {
      expect signed_in("ann").get("/stacks/0/90").status() == 404
      expect anonymous().get("/stacks/0/90").status() == 404
    }

    expect signed_in("bo").get("/stacks/0/90").status() == 429
  })
}
