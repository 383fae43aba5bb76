# Reviews
The owner has been through both of these. Five of the bugs have been fixed. The one about a copied
blank, and all the questions, are settled as built.

## 2027-01-07, at 0401c53
Three bugs were found. The first can overload the historian, and the other two are small.

### What was tried
All of it was on the built tool, with a scripted historian on a real socket. Apart from what's listed
below, it gave the right answers.
- 600 random runs against an exact model in fractions, with and without a blank, and the ticket's case
  of a backfill with `--keep` and `--blank`. The edges of the criteria and the blank. 700 plots of
  extreme readings.
- Throttling replies of many forms, 24 kinds of odd or malformed record, 48 odd ids, and starts with
  offsets or fractions of a second.
- Three backfills at once, killed eight times over. Each run got one row and one line, and the limit
  held.
- Both files edited, replaced or removed during a backfill, and reached through links. A kept file
  that's cut short, doubled or mistyped. Devices and folders in place of files.
- Long runs with no linear region: 36,000 readings take 2.5 s, and 100,000 take 18 s.

### Bugs
**1. Throttling is ignored if the reply's body doesn't all arrive.**
- Input: with `--limit 30 --window 1m`, the historian answers a query for readings with these bytes,
  and closes the connection. The status and the headers are whole.

      HTTP/1.1 429 X\r\nRetry-After: 600\r\nContent-Length: 100\r\n\r\nslow

- Right answer: nothing is sent for 600 s, by this backfill or a later one. NOTES.md says that
  "throttling is waited out for as long as Retry-After says", and README.md that a later backfill
  "sends nothing until any throttling wait has passed". With a whole body, that's what happens.
- What it did: killed half a second after that reply and started again, it sent a query 3.5 s after
  the 429, and announced no wait. One that isn't killed doesn't wait either: with `Retry-After: 8` and
  `--limit 1000 --window 1s`, it asked again after 1 s.
- It does the same for a 503, and for a chunked body that breaks off. After a body that stalled, it
  asked again 61 s into a `Retry-After: 300`. After a cut 429 with no Retry-After, it waited 1 s, and
  not the whole `--window 10s`.

**2. A blank that's copied from a run's row can refuse that run.**
- Input: a kept run at 20 °C and 212.5 kPa, with volumes V of 1 to 12 and times of
  V × (70 + 0.375 V). Its index is exactly 0.3984375, and `reassess` gives 0.398438. Then `plot` it
  with `--blank 0.398438`.
- Right answer: `a: 0.000000 s/L2`. NOTES.md says that "a blank that's copied from a run's row doesn't
  refuse that run".
- What it did: `a: refused: the blank of 0.398438 s/L2 is more than the measured index of 0.398438`.
  A slope of 1.0078125 at 200 kPa does the same. It was seen only for an index that's halfway between
  two sixth places, which made-up data is likelier to have than measured data.

**3. A byte-order mark on an empty first line is taken for damage.**
- Input: `reassess` on a kept file of the bytes EF BB BF, then CR LF, then two good lines. Or on a file
  of just those three bytes. An editor that writes the mark leaves these when the first run is deleted,
  as README.md says to do to fetch it again.
- Right answer: exit 0, with a row for each line. NOTES.md says that "blank lines, CR LF and a
  byte-order mark are passed over".
- What it did: exit 4, with `can't use the kept file: it's damaged at line 1`.

### For the owner to decide
Each of these was seen. They follow the rules as written, but could hurt a user.
1. **Should one wild reading be able to set an index?** Take V of 1 to 30 with times of V × (70 + 2 V),
   which gives 2.000000. Add a last reading of 999999 s and 999 L, as a failed logger might. The row is
   then `ok` with 0.917698 and an R² of 0.996672, since one far point makes almost any fit look good.
2. **Should the results file notice another historian's runs?** After a backfill of runs 1 and 2, a
   second historian's runs 1 and 2, which had other starts and readings, were skipped in silence, with
   exit 0. README.md warns of this only for the kept file.
3. **Should a row say which blank it had?** A rerun with another blank mixes the two in one file, and
   nothing shows it. Also, a backfill with a mistyped `--blank 99` refuses every run and exits with 0,
   and a rerun leaves those rows.
4. **Should `reassess` be advised for changing the blank of old runs?** If the historian has lost a
   run that has an `ok` row, a rerun with `--keep` prints just `a: kept`, and `reassess` then gives that
   run as refused. Someone who replaces their results with that output loses its index.
5. **Should a Retry-After date go by the historian's clock?** With its `Date` ten minutes behind this
   computer's, and a Retry-After 8 s after that `Date`, the tool asked again after 1 s.
6. **Should a record that can't be parsed stop the backfill?** A time of `nan` or `-nan`, as C prints
   it, or an unused field such as `"2" filter"`, gives exit 3 at that run until it's skipped by hand.
   A time of `NaN` gets a refusal, and the backfill goes on.
7. **Should `--keep` overwrite a file that has no kept line?** A file of one line that begins with a
   zero byte, such as a note in big-endian UTF-16 with no mark, is taken for a torn line. It's replaced,
   and the notice doesn't show what it held.

## 2027-01-07, second review, at e526194
This one looked where the first didn't, and found three more bugs. The first loses good runs for good.
The other two take an unusual event or input. The code hasn't changed, so the bugs above are still open.

### What was tried
All of it was on a release build, with a scripted historian on a real socket. Apart from what's listed
below, it gave the right answers.
- https with a token: a trusted, an untrusted and a misnamed certificate, a 401, a redirect, and badly
  pasted tokens. Addresses with a path or a query, and cursors that need escaping.
- Replies that are chunked, compressed, in UTF-16, after a 103, or later than the timeout. 24 unused
  fields or comments, at the top of a record and in a reading. 15 ways to write a start.
- SIGINT, SIGTERM and SIGHUP during a query, a throttling wait and a check on a missing run.
- 4,383 ids made of quotes, commas and formula signs. A rerun knew every one.
- 1,322 torn endings of the two files, with and without zeros, and writes that fail part way. A rerun
  always ended with the same results and kept lines.
- A reply of exactly 256 MiB with 5 million readings (3 to 5 s), and one a byte longer. 5,000 runs with
  `--keep`, of which 1,500 were missing (29 s), and then 24 kills as it started up.
- 240 made-up runs whose volumes were rounded as a meter would, and about 50 odd options and settings.

Nobody has looked at a plot yet, since there was nothing here to draw an SVG with.

### Bugs
**1. An outage gets every run refused, if its notice is inside the list of readings.**
- Input: the list has three good runs. While the readings are down, every query for them gets a 200 with

      {"readings":[{"error":"archive offline"}]}

- Right answer: exit 3 and no rows, and three indexes from a rerun after the outage. That's what happens
  with `{"readings":[null]}` or `{"readings":"unavailable"}`. NOTES.md's rule 6 says that a good run is
  never refused because the historian was down, and a malformed record is refused only if it "has some
  reading in it". This reply has no time and no volume, false or true.
- What it did: it refused all three, with `its record is malformed: readings[0].time_s is needed`, and
  exited with 0. A rerun after the outage left them refused. With `--keep`, so did a backfill into a new
  results file, since the refusals had been kept.
- It does the same if `readings` is `["unavailable"]`, `[{}]` or `[{"time_s":null,"volume_l":null}]`.

**2. Deleting the state folder lets two backfills run at once, at twice the limit.**
- Input: start a backfill of 40 runs with `--limit 4 --window 8s`. Between two of its queries, delete
  `fouling` from the state folder, and at once start a second backfill into another file. Someone who
  takes `another backfill is using this historian` for a stale lock might do just that.
- Right answer: one of them stops. NOTES.md's rule 4 holds "however they overlap", and README.md says
  that a backfill which loses that folder "exits with 4 and sends nothing more". The first does so if
  its next query is due before the second starts.
- What it did: both carried on, with no warning, until they were killed 22 s later. The historian got 8
  queries in one window of 8 s.

**3. An address without quotes, in an unused field, gets a good run refused.**
- Input: a good record that begins like this, with these line breaks.

      {
      "source": http://plc/1,
      "temperature_c": 20, "pressure_kpa": 200, "readings": [...]}

- Right answer: its index, as with `"source": plc/1`, or at worst exit 3 and no row. NOTES.md's rule 6
  says that a good run is never refused "for a field that the tool doesn't use", and such fields "are
  skipped whatever they hold".
- What it did: `a: refused: its record is malformed: temperature_c is needed`, and exit 0, though the
  record has a temperature. In a reading, the same field gave `readings[4].time_s is needed`.

### For the owner to decide
Each of these was seen.
1. **Should a meter's rounding be able to set an index?** With volumes to 0.01 L, a 900 s run on nearly
   clean water can have no linear region but one that the rounding makes. A run with t = V × (100 + 0.1 V),
   read every 10 s, has a true index of 0.1, and was `ok` with 0.000000 and an R² of 1. A run with
   t = 33 V, read every second, has a true index of 0, and was `ok` with 0.112958. And 14 of 40 runs with
   no fouling at all were refused for having no linear region. This matters most when measuring a blank.
2. **Should a whole reply with no stated length be accepted over https?** It is over http. Over https it
   is only if the server ends TLS properly, and doesn't just close the connection. Otherwise the backfill
   stops with 3 after two minutes. A 429 that's sent that way has its Retry-After ignored, as in the first
   review's bug 1, though all of its body came.
3. **Should an unused field that's empty or has a decimal comma stop the backfill?** `"x":,` and
   `"x":1,5,` give exit 3 at that run, while `"x": ,` is skipped. NOTES.md makes an exception only for a
   stray quote or bracket. This adds to the first review's question 6.
4. **Should standard output on a full disk give exit 4?** It does for `reassess`. A backfill and `plot`
   give 101, which README.md doesn't list. The backfill's rows were all written.
