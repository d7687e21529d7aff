# Reviews

## 2027-01-08, at 2e596ca

Three bugs, each seen on the built server. None is in the flags or a stack's list of them.

Each case is on a fresh server at longitude -74 in America/New_York, and reads `GET /stacks/0/90`.
Unless it says otherwise, there's a reading on each minute from the local midnight that begins
2024-05-01. A reading is -70 plus the sources, with no noise. A star is bell-shaped in star time,
and its width is at half height.

### Bugs, worst first

1. **Two neighboring stars make a third that isn't there, and it's called `sky`.**
   - Input: 60 days with two stars, each 1.0 high and an hour wide, at 05:00 and 06:30.
   - Right: two `sky` bumps. The served star curve has just two peaks, both 1.0, with 0.42 between.
   - Got: three, all `sky` and seen on 60 of 60 days. They're at 05:00 (0.88 high), 06:32 (0.71) and
     06:06 (0.29, and 152 minutes wide).
   - There are still three with noise of 0.1, after a year, or with the stars two hours apart. With
     that noise, the third was at 05:22. README.md warns only that an overlap can measure narrow.
2. **A star is erased as spikes when the readings are about as far apart as it's wide.**
   - Input: 120 days of a reading every 15 minutes, with a star 3.0 high and 20 minutes wide at 05:00.
   - Right: about 2.9, as at a reading a minute. Rule 13 says that a star is never erased as spikes,
     and nothing limits the gap between readings.
   - Got: 179 readings replaced, a level of 0.48 at 05:00, and a `sky` bump 0.40 high and 52 minutes
     wide. With hourly readings and a star an hour wide, the level is 0.16 and there's no bump at all.
     Noise of 0.1 makes little difference to either.
3. **A dip makes bumps that are on neither curve, and some get a verdict.**
   - Input: 120 days from 2024-09-02, with readings 2.0 lower from 07:30 up to 15:30, Monday to
     Friday. This one needs noise: each reading adds the next `gauss(0, 0.1)` of Python's
     `random.Random(1)`.
   - Right: no bumps. NOTES.md says that dips aren't bumps, and no served level is over 0.061.
   - Got: four `local` bumps, at 07:00 (0.56 high), 16:02 (0.45), 04:08 (0.32) and 19:22 (0.25), and
     an undecided one. The clock curve is flat there, at about 0.05.

### Known gaps that could hurt, for the owner to decide

- **A machine on its own cycle can be called `sky`** (rule 5's exception). One that adds 2.0 for 15
  minutes in every 205, for 60 days with no star, makes seven `sky` bumps. It comes 5 minutes earlier
  each day, against the stars' 4. An hour-wide source at 13:00 that moves 45 minutes earlier every
  12 days is `sky` after 36.
- **Three wild readings in a row can cost a year its verdict** (rule 12's exception). Take 365 days
  with a star 1.0 high and an hour wide at 05:00, and -999 at 14:00, 14:01 and 14:02 on 2024-05-21.
  That gives four `undecided` bumps and no `sky`. Flagging the three mends it, but nothing in the
  reply says which day to flag.
- **Frequent spikes hide that star** (the limits in README.md). In 60 days with noise of 0.1, a 20%
  chance of a spike from 10 to 30 leaves no bump. A spike in every third reading leaves no `sky`.
- **A timer can keep a star from ever being `sky`** (README.md's "never clear"). One that adds 20 for
  6 minutes in every 20 leaves that star without it after a year, with noise of 0.02.
- **Interference that fills most of the day is reported in star time** (leveling's assumption). With
  2.0 added from 06:00 to 22:00 for 120 days, the only bump is an undecided one on the star curve,
  0.95 high.
- **An overlapping star is decided early** (rule 2). With just 15 days of bug 1's sky, one star is
  `sky` after 55 minutes of drift, though it's 60 wide.
- **Strangers can crowd out readers** (rule 11). Of 60 reads at once, on two years with a timer, one
  got 200 and the rest 429 or 504. The receiver's posts took at most 0.03 s meanwhile.

### Tried, with no bug found

- 110 stacks with random flags and moves, in nine time zones and mostly across a change of the
  clocks, after a kill and restart. Their counts, lists of flags and order of ties matched a separate
  model, and their levels and bumps matched a server that never had the flagged samples.
- No token, a wrong one, the receiver's and a member's. Only a member was shown a flag.
- Odd times, angles, notes, paths and queries, misspelled fields, and repeated requests.
- Eight callers at once with one batch, and with moves for one instant. A kill while posting lost no
  accepted sample. With its journal cut short, the server refuses to start.
- 450 drawn skies of only star-time sources had no `local`, and 450 of only interference no `sky`.
- 150 sparse or extreme sets of readings all got 200. A year with a timer took under 4 s.

## 2027-01-09, at 8873030

Four more bugs, each seen on the built server. In three, a real star goes without its verdict. The
bugs above aren't repeated here, and the code hasn't changed since.

The server, the readings and the stars are as above, but each reading also adds the next
`gauss(0, 0.1)` of Python's `random.Random(1)`. Each bug shows without that noise too. "The star" is
1.0 high and an hour wide, at 05:00.

### Bugs, worst first

1. **A timer that runs 4 seconds a day slow takes a star's verdict away.**
   - Input: the star, and a timer that adds 2.0 for the first 360 seconds of every 1,200.06, counted
     from the Unix epoch. That's README.md's timer of 6 minutes in 20, on an ordinary cheap clock.
   - Right: `sky` (rule 8), as it is after a year if the period is exactly 1,200 seconds. The timer
     is only twice the star's height, so the rule of clear days doesn't apply.
   - Got: `sky` after 60 days, but `undecided` (`no_clear_timescale`) after 120, 365 and 730. After
     730 it's the only bump, 1.00 high and seen on every day. A year is undecided at periods of
     1,199.94, 1,200.03 and 1,200.12 seconds too.
2. **So does a short daily dip, such as a calibration against a dummy load.**
   - Input: the star, with readings 10 lower from 03:00 up to 03:15 by the clock, every day.
   - Right: `sky` (rule 8). It's the only bump, and the dip is 1% of the readings.
   - Got: `sky` after 120 days, but `undecided` (`no_clear_timescale`) after 180, 240, 365 and 730.
     After a year it's 1.05 high and seen on 356 of 365 days. A dip of 5, or of 3 for half an hour,
     does the same to a year. Flagging those minutes mends it, but nothing in the reply says to.
3. **A star two hours from a stronger one isn't listed at all.**
   - Input: 120 days with two stars, each an hour wide: 10 high at 05:00, and 1.0 high at 07:00.
   - Right: a bump at 07:00. The served star curve falls to 0.32 at 06:12 and rises to 0.96 at 07:00,
     which is over 100 times its noise. No daily source is there to keep it unlisted (rules 8, 10).
   - Got: `sky` at 05:00, and a false `sky` at 05:46 (0.26 high, 176 minutes wide), as in the last
     review's bug 1. Nothing is at 07:00, even after a year. If the stronger is 5 high, the fainter
     is listed, but as `not_repeated`, seen on 52 of 120 days. Three hours apart, both are `sky`.
4. **Ten minutes of interference lose readings as spikes if they cross midnight.**
   - Input: 60 days with 5.0 added from 23:58 up to 00:08, every night.
   - Right: no spikes (rule 13), and 2.5 in the clock curve's 23:56 bin. The same source at 11:58
     gets just that in the 11:56 bin.
   - Got: 120 readings replaced, and a level of 0.03 in that bin. The bump is 12 minutes wide, against
     16 at noon. It also happens from 23:52 to 00:02, and to a source that lasts an hour from 23:58.

### Known gaps that could hurt, for the owner to decide

The first two come from NOTES.md's "hold its strength throughout". Each has the reason
`not_repeated`, which doesn't tell the club what happened.

- **A better amplifier can cost a star its verdict.** The star is 2.0 high from
  day 120 on, and the change is logged. After 365 days it's `undecided`, though seen on all of them.
  A height of 1.6 does it too. It's `sky` after 730 days, or with `?from=` the day of the change.
- **In decibels, the school shrinks a star that passes under it, with the same result.** Each reading
  adds `10·log10(1 + star + school)`, with a star 1 high and an hour wide at 12:00, and a school of 5
  from 07:30 up to 15:30, Monday to Friday. From 2024-09-02, the star is `undecided` after 180 and 365
  days, and `sky` after 730. With a school of 10 it's `sky` after 180.
- **Frequent changes make `local` bumps out of a star** (each starts a new baseline). A year with only
  a star 1.0 high and three hours wide at 20:00, and a note logged at 23:00 each day, has two, up to
  0.04 high.

### Tried, with no bug found

- Stars up to eight hours wide, lopsided or flat-topped, the Moon, daily warming, a drifting gain,
  school bells, a summer break, and timers in the hours when the clocks change.
- 1,200 drawn skies in seven time zones, with dips, outages, changes of gain, coarse steps and
  readings 1 to 10 minutes apart. All got 200, and none of the 600 with only interference had a `sky`.
  Of about 400 with only stars and no drift in gain, one had a faint `local`, as NOTES.md allows.
- Two years at a reading a second (6 s a read, under 1 GB, and nothing lost by a kill), three days at
  1,000 a minute, and 20 years at one every two minutes (10 s). No year with a timer took over 5 s.
- A full log of 10,000 changes, paged through ties while changes were withdrawn. Idempotency keys from
  two members and a stranger, flags that run past 9999, and reads that race a move.
- Data saved by the build from before flags is served the same. That build refuses data with a flag.
- A write past a limit on file size gets 507, and leaves just the accepted samples. A second server
  on the same data refuses to start. Data reached through a link is refolded for a new longitude.

## Since then

Mended: bug 1 of the first review, bugs 1 to 3 of the second, and its gap about a better amplifier.
Their cases are in src/stars.tests. The other bugs and gaps above weren't worked on.
