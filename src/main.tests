// These tests run the real server on a simulated network, disk and clock, which starts just after
// 2027-03-01T09:00:00Z.
import tasks
import time
import server/scenarios { Reply, TestClient, anonymous, as_user, power_loss, start }

with scenarios

fn with_server(scene: fn()) {
  scenarios.run(
    main,
    settings: [
      "RECEIVER_TOKENS=roof:roof-0123456789abcdef",
      "MEMBER_TOKENS=ann:ann-0123456789abcdef,bo:bo-0123456789abcdef",
    ],
    scene,
  )
}

fn signed_in(name: Str) -> TestClient {
  as_user(name).with_header("authorization", "Bearer {name}-0123456789abcdef")
}

const new_year = time.parse("2027-01-01T00:00:00Z") else panic("that's a time")

fn post_samples(readings: [(Moment, F64)], name: Str = "roof") -> Reply {
  items = readings.map(((at, strength)) => "\{\"at\":\"{at}\",\"strength\":{strength}}")
  signed_in(name).post("/samples", "\{\"samples\":[{items.join(",")}]}")
}

test "a sample outlasts a power loss, and isn't counted again" {
  with_server(() => {
    expect post_samples([(new_year, -70.5)]).body == `{"added":1,"repeated":0}`
    power_loss()
    start([])
    reply = post_samples([(new_year + 1s, -70.0), (new_year, -70.5), (new_year + 1s, -70.0)])
    expect reply.body == `{"added":1,"repeated":2}`
  })
}

test "one bad sample refuses its whole batch" {
  (at, strength, status) = each(
    (new_year, 2.0, 409),
    (Moment.epoch(), 1.0, 400),
    (new_year + 24h * 60, 1.0, 400),
    (new_year + 1s, 1_000_001.0, 400),
  )

  with_server(() => {
    expect post_samples([(new_year, 1.0), (at, strength)]).status() == status
    expect post_samples([(new_year, 3.0)]).int_at("added") == 1
  })
}

test "a full minute takes repeats, but nothing new" {
  with_server(() => {
    expect post_samples(List.filled_by(1000, i => (new_year + 10ms * i, 1.0))).status() == 200
    expect post_samples([(new_year + 59s, 1.0)]).text_at("error") == "too_dense"
    expect post_samples([(new_year, 1.0), (new_year + 1m, 1.0)]).body == `{"added":1,"repeated":1}`
  })
}

test "only the receiver posts samples" {
  with_server(() => {
    expect anonymous().post("/samples", `{"samples":[]}`).status() == 401
    expect post_samples([(new_year, 1.0)], "ann").status() == 401
    expect post_samples([(new_year, 1.0)], "stranger").status() == 401
  })
}

test "of two strengths sent at once for one instant, only one is accepted" {
  with_server(() => {
    statuses =
      simulate(only: [], () => tasks.map_index(2, i => post_samples([(new_year, F64(i))]).status()))
    expect statuses.sorted() == [200, 409]
  })
}

test "whatever fails, a batch is saved whole or not at all, and is kept once it's accepted" {
  with_server(() => {
    batch = [(new_year, 1.0), (new_year + 1h, 2.0)]
    first = simulate(() => post_samples(batch))
    repeated = post_samples(batch).int_at("repeated")
    expect repeated == 2 or (repeated == 0 and first.end is not :status(200))
  })
}
