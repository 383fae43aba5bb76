# Reviews

## 2027-01-07, at 0401c53
Three bugs were found. The first can overload the historian, and the other two are small.

### What was tried
All of it was on the built tool, with a scripted historian on a real socket. Apart from what's listed
below, it gave the right answers.
- 600 random runs against an exact model in fractions, with and without a blank, and the ticket's case
  of a backfill with `--keep` and `--blank`. The edges of the criteria and the blank. 700 plots of
  extreme readings.
- Throttling replies of many forms, 24 kinds of odd or malformed record, 48 odd ids, and starts with
  offsets or fractions of a second.
- Three backfills at once, killed eight times over. Each run got one row and one line, and the limit
  held.
- Both files edited, replaced or removed during a backfill, and reached through links. A kept file
  that's cut short, doubled or mistyped. Devices and folders in place of files.
- Long runs with no linear region: 36,000 readings take 2.5 s, and 100,000 take 18 s.

### Bugs
**1. Throttling is ignored if the reply's body doesn't all arrive.**
- Input: with `--limit 30 --window 1m`, the historian answers a query for readings with these bytes,
  and closes the connection. The status and the headers are whole.

      HTTP/1.1 429 X\r\nRetry-After: 600\r\nContent-Length: 100\r\n\r\nslow

- Right answer: nothing is sent for 600 s, by this backfill or a later one. NOTES.md says that
  "throttling is waited out for as long as Retry-After says", and README.md that a later backfill
  "sends nothing until any throttling wait has passed". With a whole body, that's what happens.
- What it did: killed half a second after that reply and started again, it sent a query 3.5 s after
  the 429, and announced no wait. One that isn't killed doesn't wait either: with `Retry-After: 8` and
  `--limit 1000 --window 1s`, it asked again after 1 s.
- It does the same for a 503, and for a chunked body that breaks off. After a body that stalled, it
  asked again 61 s into a `Retry-After: 300`. After a cut 429 with no Retry-After, it waited 1 s, and
  not the whole `--window 10s`.

**2. A blank that's copied from a run's row can refuse that run.**
- Input: a kept run at 20 °C and 212.5 kPa, with volumes V of 1 to 12 and times of
  V × (70 + 0.375 V). Its index is exactly 0.3984375, and `reassess` gives 0.398438. Then `plot` it
  with `--blank 0.398438`.
- Right answer: `a: 0.000000 s/L2`. NOTES.md says that "a blank that's copied from a run's row doesn't
  refuse that run".
- What it did: `a: refused: the blank of 0.398438 s/L2 is more than the measured index of 0.398438`.
  A slope of 1.0078125 at 200 kPa does the same. It was seen only for an index that's halfway between
  two sixth places, which made-up data is likelier to have than measured data.

**3. A byte-order mark on an empty first line is taken for damage.**
- Input: `reassess` on a kept file of the bytes EF BB BF, then CR LF, then two good lines. Or on a file
  of just those three bytes. An editor that writes the mark leaves these when the first run is deleted,
  as README.md says to do to fetch it again.
- Right answer: exit 0, with a row for each line. NOTES.md says that "blank lines, CR LF and a
  byte-order mark are passed over".
- What it did: exit 4, with `can't use the kept file: it's damaged at line 1`.

### For the owner to decide
Each of these was seen. They follow the rules as written, but could hurt a user.
1. **Should one wild reading be able to set an index?** Take V of 1 to 30 with times of V × (70 + 2 V),
   which gives 2.000000. Add a last reading of 999999 s and 999 L, as a failed logger might. The row is
   then `ok` with 0.917698 and an R² of 0.996672, since one far point makes almost any fit look good.
2. **Should the results file notice another historian's runs?** After a backfill of runs 1 and 2, a
   second historian's runs 1 and 2, which had other starts and readings, were skipped in silence, with
   exit 0. README.md warns of this only for the kept file.
3. **Should a row say which blank it had?** A rerun with another blank mixes the two in one file, and
   nothing shows it. Also, a backfill with a mistyped `--blank 99` refuses every run and exits with 0,
   and a rerun leaves those rows.
4. **Should `reassess` be advised for changing the blank of old runs?** If the historian has lost a
   run that has an `ok` row, a rerun with `--keep` prints just `a: kept`, and `reassess` then gives that
   run as refused. Someone who replaces their results with that output loses its index.
5. **Should a Retry-After date go by the historian's clock?** With its `Date` ten minutes behind this
   computer's, and a Retry-After 8 s after that `Date`, the tool asked again after 1 s.
6. **Should a record that can't be parsed stop the backfill?** A time of `nan` or `-nan`, as C prints
   it, or an unused field such as `"2" filter"`, gives exit 3 at that run until it's skipped by hand.
   A time of `NaN` gets a refusal, and the backfill goes on.
7. **Should `--keep` overwrite a file that has no kept line?** A file of one line that begins with a
   zero byte, such as a note in big-endian UTF-16 with no mark, is taken for a torn line. It's replaced,
   and the notice doesn't show what it held.
