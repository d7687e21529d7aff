# Stacking the Radio Sky

This is an HTTP service for a school club's radio telescope. The antenna stays fixed while the sky
drifts past, and the service tells the club which bumps in its readings are stars, and which are
interference.

It can tell because stars return about four minutes earlier each day, while the school keeps to the
clock. The receiver posts its readings, which are stored as *samples*. Members log changes to the
equipment, including where the antenna points, and can *flag* stretches that they know are bad. For
each *pointing* of the antenna, the service replaces spikes, levels each day's baseline, and
averages the days into a *stack*. A stack has one curve in star time and one in clock time, each of
360 four-minute bins.

Each bump on those curves gets a verdict. One that stays put in star time is `sky`. One that comes
back every 24 hours is `local`, whether it moves with daylight saving, as the school does, or not,
like the Sun. Until the days can tell which it is, it's `undecided`.

## Running it

This example builds the server, posts 30 made-up days with one star in them, and reads the verdict.
Run it in the project's folder. Besides Stet, it needs Python 3 and curl 7.82 or later.

```sh
stet build

# Samples can't be removed, so the made-up ones go in a temporary folder.
DATA=$(mktemp -d) LONGITUDE=-74 TIME_ZONE=America/New_York \
  RECEIVER_TOKENS=roof:[REDACTED] \
  MEMBER_TOKENS=ann:[REDACTED] tmp/main &
server=$!
curl -s --retry 10 --retry-connrefused -o /dev/null 127.0.0.1:8080/healthz

# There's a reading every five minutes. The star is 1.0 high and an hour wide, at 05:00 star time.
python3 -c '
import json, random
from datetime import datetime, timedelta
random.seed(1)
start, samples = datetime.fromisoformat("2024-05-01T00:00-04:00"), []
for minutes in range(0, 30 * 1440, 5):
    star_hour = (13.71 + minutes * 1.002738 / 60) % 24
    strength = -70 + 0.5 ** (4 * (star_hour - 5) ** 2) + random.gauss(0, 0.1)
    samples.append({"at": (start + timedelta(minutes=minutes)).isoformat(), "strength": strength})
print(json.dumps({"samples": samples}))
' | curl -s 127.0.0.1:8080/samples -H 'authorization: Bearer [REDACTED]' --json @- -w '\n'

# The antenna points straight up, which is 0/90, until a member logs a move.
curl -s 127.0.0.1:8080/stacks/0/90 | python3 -c 'import json, sys; print(json.load(sys.stdin)["bumps"])'
kill $server
```

Among the server's log lines, it prints the receipt for the samples, and then the stack's one bump:

```text
{"added":8640,"repeated":0}
[{'verdict': 'sky', 'timescale': 'star', 'time': '05:00', 'height': 1.01003, 'width_seconds': 4080, 'drift_seconds': 6841, 'days_needed': 18, 'days_seen': 30, 'days_watched': 30}]
```

For a real telescope, choose your own tokens, and leave out `DATA` to keep the data in data/. The
other four settings are required. `LONGITUDE` is in degrees east, and the tokens are `name:token`
pairs with commas between them. The server listens on `HOST` and `PORT`, or else on 127.0.0.1:8080.
Six months at one sample a second take about 250 MB of memory, and about two seconds to stack.
Dozens of bumps take longer, as [How long a read takes](#how-long-a-read-takes) shows.

## What's proved

Stet's compiler proves these rules for every input, and refuses a release that could break one.

**Samples are kept.** A batch that gets 200 is all stored, to the nearest thousandth, and nothing is
stored that wasn't sent. A sample that's sent again isn't stored twice. No route, including any
that's added later, loses or changes a stored sample, and only the module of `POST /samples` may add
one. It's only tested that a valid batch is accepted, that a refused one leaves nothing behind, and
that `added` and `repeated` are each right.

**Each sample is stacked once, with its own pointing.** A stack names the pointing that was asked
for. It has every stored sample that the log puts at that pointing, within `from` and `to`, once,
and no others. Flagged or not, each is counted in exactly one bin on each timescale, the one for its
time, and each bin is served in its own place on its own curve.

**Flagged samples are counted, and left out.** A sample counts as `flagged`, once and in its own
bins, just when a stored flag covers it and the reader didn't ask to ignore flags. Such a sample is
never among those that spikes, baselines, levels and bumps are worked out from. It's only tested
that the rest of the reply matches that of a server that never had those samples, and that
withdrawing a flag undoes it.

**A stack's list of flags is exact.** Unless the reader ignores flags, it has each stored flag that
covers any of the stack's samples, once, and no others. Each covers exactly as many as it says, and
the one with the most comes first. A reader who's signed in always gets the list, and anyone else's
stack shows no flag. The order of ties is only tested, and so is that members and others get the
same reply apart from the list.

**A verdict waits for the drift.** A bump is `undecided` unless two of its stack's unflagged
samples, both taken under the bump, are far enough apart for the stars to have drifted by more than
its `width_seconds`. That width runs between two bins that are under half of its height, one on each
side of its top. It's measured without any daily dips, and after the other bumps are subtracted, so
it can be less than the served curve shows.

**Reads end.** No stored data can keep either route under `/stacks` computing forever. How long they
take, and that they don't panic, are only tested.

**No route lets a stranger write.**

### Where the proofs stop

**Nothing proves that a bump is real, that a real one is found, or that a verdict is right.**
[Limits of the verdicts](#limits-of-the-verdicts) has the cases that go wrong. The rule that a bump
under a strong daily source is `sky` only by its clear days is proved of the step that judges it.
Measuring that source, and passing that step's answer on to the reply, are only tested.

The proofs also leave these parts to the tests:

- The levels, which readings are spikes or dips, the bins' labels, and a bump's figures other than
  its width.
- Working out a sample's star time, clock time and day of the week, which decide its bins and which
  weekly flags cover it.
- That a change or a flag is stored just as the member sent it.
- Which token signs in on which route, including that only a member's shows a stack's flags.
- The figures at `GET /stacks`.

The proofs take the store's word for how it keeps and saves rows, and the libraries' for requests,
JSON and time zones. That a stack has just the right samples also rests on three things:

- No instant has two moves, which is checked on every write.
- Each stored sample is filed under its own minute. That's proved of a new store and after every
  change, but isn't checked when data is loaded.
- If `from` or `to` is given, the time zone's clocks have never gone back across midnight. Where
  they do, the repeated hour counts with the new day if that already has an unflagged sample.

## What's only tested, or checked at run time

**The verdicts are tested on made-up skies, and never on a real receiver's data.** They're
statistical, and the next section says how often they go wrong. The tests draw random skies, and
check these things:

- A lone source is undecided until the drift passes its true width, if the receiver listens all day.
- Nothing that comes back every 24 hours is `sky`, and a star still is. That's tried in six time
  zones, across both changes of the clocks.
- Clear interference that's rescheduled once isn't `sky`, even if it grows or fades at a logged
  change.
- Stars that stand apart are each `sky` once, at their own time and height, and nothing else is. The
  same goes for stars with a drifting timer, a daily dip, logged changes, or all of those.
- The real Sun's changes make no `sky` in any season, through beams from 3° to 90° wide. A faint
  star that was watched clear of it is still `sky`.
- The curves that the search keeps are just those that it would get afresh. What's served is always
  measured afresh.

**Cleaning is tested on random readings.** It keeps a star an hour wide when samples are up to five
minutes apart, and a faint one when they're as coarse as whole decibels. It replaces spikes in up to
a fifth of the readings, and keeps a star or ten minutes of interference among them. Even wild
readings can still be served.

**Flags are tested against plain models.** Random flags cover the samples that a plain reading of
the clock says, around changes of the clocks in five time zones. A stack's days and levels are those
that it would have without those samples. The counts and the list of flags match a plain list after
random batches, moves, flags, withdrawals and power cuts.

**Speed is tested through the built server.** Years with cycling timers get their verdicts in time,
and don't hold up the receiver. So does a year with two stars, a drifting timer, a dip and a new
amplifier. A year with 1,000 flags is served in time, with all of them listed.

Other tests check star time against published values, daylight saving, leveling, the averages, the
settings, who may call each route, and batches under crashes, disk faults and races. They also check
that flagging the school's hours or a storm leaves a clean star, and that the example above works.

The server checks some things on every write: the ranges and sizes of inputs, the quotas of the log
and the flags, and that no instant has two moves.

To run the proofs and all of the tests, use `stet prove --thorough`, and then
`stet test --thorough --scripts`.

## Limits of the verdicts

A verdict is statistical, so it can be late, missing or wrong. The figures here are from made-up
readings.

### When a star has to wait

**A star has to drift.** Until the days can tell it from something that comes back every 24 hours,
its bump stays `undecided`. That takes at least 15 days for each hour of its width, or 46 for three
hours, and can take a month more if the clocks go forward.

**It has to be seen to move** while the clocks stay as they are, between samples taken in the same
half minute of different days. So a few days on each side of a clock change may not be enough,
however far apart they are. Samples that are minutes apart, and at different times each day, need
more days too.

**If it ever lies under a daily source over four times its height, only its clear days can make it
`sky`.** That's because the Sun grows, fades and wanders with the seasons, and those changes can
look just like a faint star. A day is clear if no daily source adds more than the bump's own height
anywhere under it, which is up to a width and a half from its center. The clear days have to span
the drift that it needs, and once it's `sky`, its height, width and counts of days are from them
alone. Until then it's `undecided`, or unlisted. The school counts as a daily source on the days
that it's on, and a faint star that's never clear of a strong one is never decided.

### What needs no flag

A star keeps its verdict in spite of each of these:

- **Another star, if they stand apart.** The star curve has to fall between them to under half of
  the fainter one's height. For two equal stars an hour wide, that takes about 90 minutes. Closer
  ones may be listed as one bump.
- **A timer that gains or loses up to ten seconds a day.** It adds to the noise, so a strong one
  delays the verdict. Past about two and a half times the star's height it can count as outshining
  the star. One that's stronger than the star and comes on only every two to four hours can hide it
  on most days, whether or not it drifts.
- **A logged change that makes the stars up to three times as tall, or a third as tall.** The bump's
  `height` is its average over the days. A source whose strength changes with nothing in the log at
  that time can be `not_repeated`.
- **A daily dip of up to an hour,** such as a calibration, however deep. It isn't a bump, and its
  minutes are left out of the search, though the curves and their counts still have them.

### What can be erased as spikes

- **A star is erased as spikes when the readings are about as far apart as it's wide.** With hourly
  readings, a star an hour wide makes no bump. With one every half hour, it can be listed as three.
  Set the receiver to read at least ten times in the narrowest star's width. Nothing mends readings
  that were already taken too far apart.
- **Interference can lose two readings as spikes where it crosses midnight,** since each day is
  cleaned by itself. The same goes for the instant of a logged change. The bump keeps its verdict,
  but is a little narrower and off center. No setting prevents that, and the bins' `spikes` show
  where it happened.

### What can cost a star its verdict

- **Three wild readings in a row can cost a year its verdict,** since that many aren't taken for
  spikes at a reading a minute. Flag them. The reply doesn't say which day they're on, so look for a
  stray bin on the `clock` curve, and narrow `from` and `to` until you find its day.
- **Frequent spikes can hide a star,** past the limits under [Spikes](#spikes). Take readings more
  often, or flag the bad stretch.
- **In decibels, the school shrinks a star that passes under it, which can leave it undecided,** as
  `not_repeated`. Flag the school's hours.
- **A faint star that passes under the Sun can lose the verdict that its clear days gave it.** That
  happened to 1 to 3 in 100. Read just the clear days, with `from` and `to`.

### What can make a wrong verdict, or a false bump

- **A machine whose cycle keeps the stars' pace can be called `sky`.** One that came on every 205
  minutes, and so 5 minutes earlier each day, made seven `sky` bumps in 60 days. They were gone
  after a year, but the readings can't tell an exact match from a star. Switch the machine off, or
  move the antenna and see whether the bump stays.
- **Interference that keeps being moved earlier can be too,** as by 30 minutes every 8 days. Flag
  its hours. One jump doesn't count as moving, so interference that's rescheduled once isn't `sky`,
  unless it's about as faint as one sample's noise (2 of 1,000).
- **The Sun's seasons can make a `sky` bump if the search takes the Sun itself for a star.** That
  happened in up to 7 of 2,000 terms with the Sun and the school, and in none of 5,000 milder ones.
  Doubt a faint bump that crosses the beam with the Sun, until it's been seen in another season.
- **A dip that lasts the school's hours makes false `local` bumps,** since only dips of up to about
  two hours are left out. Flag those hours.
- **A change that's logged every day can make faint false `local` bumps,** since each starts a new
  baseline. Log only what changes the equipment, and withdraw the rest.
- **Interference that fills over half of the day can be listed in star time,** and can hide a star,
  since it's taken for the baseline. Flag its hours.
- **A source that overlaps another, or is only partly covered, can be decided early,** since it
  measures narrower than it is. That happened in about 110 of 11,000 hard skies. Read it again once
  `drift_seconds` is well past `width_seconds`.
- **Listening for only part of the day makes the verdicts less sure,** since a star that fills much
  of that time, or of the time between two changes, is partly leveled away. Of 1,000 lone stars
  heard for 2 to 12 hours a day, 2 also made a `local` bump, and 2 were decided early. Keep the
  receiver on all day, and flag no more hours than you have to.
- **What's left of a star can be listed as a faint `local` bump,** chiefly if the star fills most of
  the hours of listening, or the samples are ten minutes or more apart. Of the 11,000 hard skies, 6
  had such a wrong verdict. Listen for longer each day, and take readings more often.

## Routes

| Route | Who | What it does |
|-|-|-|
| `POST /samples` | The receiver | Saves up to 10,000 samples, in any order, and says how many were `added` or `repeated` |
| `POST /changes` | Members | Logs an equipment change. `at` defaults to now. Leave out `moved_to` if the antenna didn't move |
| `GET /changes` | Members | Lists the log by time. Pass its `next` as `?cursor=` for the next page |
| `DELETE /changes/:id` | Members | Withdraws a mistaken change |
| `POST /flags` | Members | Flags a bad stretch, with a `note`, a `start`, and optionally an `end` and `weekly` hours |
| `GET /flags` | Members | Lists the flags by `start`, in pages as the log is |
| `DELETE /flags/:id` | Members | Withdraws a flag |
| `GET /stacks` | Anyone | Lists the pointings that have samples, with how many are `flagged`. Straight up is `0/90` |
| `GET /stacks/:azimuth/:elevation` | Anyone | Serves one pointing's curves and bumps. `?from=` and `?to=` are its first and last local dates. `?flags=ignore` serves it as if there were no flags. A member also gets the `flags` that cover its samples |

The antenna points straight up until a move is logged. If it didn't, log a backdated move, and the
samples follow it. These calls log a move, post a sample, list the stacks and read the new one:

    curl 127.0.0.1:8080/changes -H 'authorization: Bearer [REDACTED]' --json \
      '{"at":"2026-12-01T15:00:00-05:00","note":"Tilted south","moved_to":{"azimuth":180,"elevation":60}}'
    curl 127.0.0.1:8080/samples -H 'authorization: Bearer [REDACTED]' --json \
      '{"samples":[{"at":"2026-12-02T03:00:00Z","strength":-71.25}]}'
    curl 127.0.0.1:8080/stacks
    curl '127.0.0.1:8080/stacks/180/60?from=2026-12-01'

## What a stack has

A stack has two curves, `star` (local sidereal time) and `clock`, which follows daylight saving.
Each bin has its starting `time`, its mean `level` above the baseline (null if it has no unflagged
samples), and its counts of `samples`, `flagged` and `spikes`. Flagged samples and replaced spikes
count in `samples` too. The stack's `bumps` are listed tallest first, like this:

    {"verdict":"sky","timescale":"star","time":"20:00","height":0.39204,"width_seconds":4080,
     "drift_seconds":23529,"days_needed":18,"days_seen":102,"days_watched":120}

`timescale` is the curve that it belongs to. A source that ignores daylight saving shows at two
times on a `clock` curve that spans a change. It's one bump, whose `time` is by the clocks when it
was last seen. The width is taken at half its height, and rounded outward to whole bins. The drift
is between days on which it was seen, and still counts once it has come full circle after a year.
An `undecided` bump has a `reason`:

| Reason | Meaning |
|-|-|
| `too_little_drift` | The drift isn't more than its width yet. It has to be seen `days_needed` days apart |
| `not_repeated` | It comes back too unevenly to rule out chance, or to be a star |
| `no_clear_timescale` | The days don't line up clearly better on its timescale than on the other, or something that comes back every 24 hours could explain it |

## Flags

When the club knows that its readings are bad, a member can flag them. These flag the school's hours
from September on, and one storm:

    curl 127.0.0.1:8080/flags -H 'authorization: Bearer [REDACTED]' --json \
      '{"note":"School day","start":"2026-09-01T00:00:00-04:00",
        "weekly":{"days":["mon","tue","wed","thu","fri"],"from":"07:30","to":"15:30"}}'
    curl 127.0.0.1:8080/flags -H 'authorization: Bearer [REDACTED]' --json \
      '{"note":"Storm","start":"2026-12-05T12:00:00-05:00","end":"2026-12-05T16:00:00-05:00"}'

A flag covers every sample from `start` up to but not including `end`, at any pointing, even one
that's posted later. With no `end` it goes on for good. `weekly` narrows it to the hours from `from`
up to `to` by the local clock, so it follows daylight saving. The other days are `sat` and `sun`. If
`to` isn't after `from`, the hours begin on each day that's named and run on into the next, and
equal times are a whole turn of the clock. There may be 1,000 flags, and one more gets 409.

A flagged sample counts in `samples` and in `flagged`, once however many flags cover it. Apart
from those and the list below, the stack is what it would be had that sample never been posted. So a
day that's all flagged isn't among its `days`, and a stack that's all flagged has no days, levels or
bumps. A flag starts no new baseline, and withdrawing it undoes it exactly. `GET /stacks` always
counts the flags, and its `first_day` and `last_day` include flagged days.

**Hours that are flagged on every day amount to listening for only part of the day,** which makes
the verdicts less sure, as [their limits](#limits-of-the-verdicts) say.

### Which flags took a stack's samples

    curl '127.0.0.1:8080/stacks/180/60?from=2026-12-01&to=2026-12-07' \
      -H 'authorization: Bearer [REDACTED]'

When a member reads a stack, its `flags` lists those that cover any of its samples. Each is as
`GET /flags` shows it, with how many of the stack's `samples` it covers. At a reading a minute:

    "flagged":2640,"flags":[
     {"id":"…","start":"2026-09-01T04:00:00.000Z",
      "weekly":{"days":["mon","tue","wed","thu","fri"],"from":"07:30","to":"15:30"},
      "note":"School day","by":"ann","samples":2400},
     {"id":"…","start":"2026-12-05T17:00:00.000Z","end":"2026-12-05T21:00:00.000Z",
      "note":"Storm","by":"ann","samples":240}]

Only samples at that pointing, and within `from` and `to`, count. One that several flags cover
counts for each, so the figures may add up to more than `flagged`. The flag with the most comes
first, and ties are in the order of `GET /flags`. The list comes whole, and is empty if no sample is
flagged, as with `?flags=ignore`.

**Flags name students, so only members see them.** Without a member's token the stack is the same,
but `flags` is left out unless it's empty. A wrong token isn't refused here, so check yours if the
list is missing.

## Spikes

A spike is a reading that's far from the median of its neighbors, and is replaced by that. Its
neighbors are two minutes' worth on each side, but at least 2 readings and at most 30. There are two
limits:

- **Spikes may be up to a fifth of a day's readings,** up or down, regularly or by chance. Well past
  that they pass for noise, and none is replaced: one in four still works, and one in three doesn't.
  An equipment change starts a new count.
- **Where spikes are most of a reading and its neighbors, they may be kept,** since they look like a
  short spell of interference. At a reading a minute, that's three of five.

Spikes that come by chance meet the second limit sooner when readings are sparse. This is how far
off the worst bin of the star curve was after 60 days, with a star 1.0 high and spikes from 10 to
30:

| A reading every | Chance of a spike | Worst bin |
|-|-|-|
| 10 or 15 seconds | 20% | 0.03 |
| 30 seconds | 10% | 0.2 |
| Minute | 2% | 0.03 |
| Minute | 5% | 0.4 |
| Minute | 20% | 2.0 |

## How long a read takes

Each read stacks afresh, so many at once can crowd each other out: 70 on six months of samples left
others with 429 or 504. They don't hold up the receiver.

A read gets 504 after 30 seconds, and `from` and `to` can narrow one that's too long. The time grows
with the days, and with the square of the number of bumps. **With a timer that makes 72 bumps a day,
the limit is about five years.** These are from a shared four-core machine, at a reading a minute
with one star:

| Interference | Stack | Seconds |
|-|-|-|
| None | A year | 0.1 to 0.2 |
| None, with 1,000 flags | A year | 0.2 |
| On for 6 minutes in every 20 | 120 days | 0.7 to 1.3 |
| | A year | 2 to 4 |
| | Two years | 6 to 9 |
| | Three years | 14 |
| | Five years | 27 |
| On for 4 minutes in every 12 | A year | 6 to 7 |

