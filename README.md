# Fouling Index Backfill

`fouling` works out the modified fouling index (MFI) for a plant's past filtration tests. It's for
engineers at reverse-osmosis plants, who need to know how fast their feed water clogs membranes.

In each test, or *run*, feed water is pushed through a filter at a steady pressure, and the volume V
that has passed is logged against the time t. As particles build up into a cake on the filter, each
liter takes longer than the last, and t/V rises in a straight line against V. The index is the slope
of that line, in s/L². The higher it is, the faster the water clogs a membrane.

The readings are in the plant's *historian*, the server that stores its measurements. A *backfill*
fetches each run in a date range, oldest first and within the historian's request limit, and writes
its index to a CSV file. A run that can't give a sound index is refused, with the reason. The tool
can also keep the readings, so that you can judge them again or plot them.

## Try it
You need `stet` and Python 3. From the top of a checkout, build the tool, which takes about a
minute. Then start the demo historian, which serves four made-up runs on port 8080 for ten minutes.

    $ stet release -o out/fouling
    $ python3 test/demo_historian.py &

Backfill March 2024, with at most 60 queries a minute:

    $ out/fouling --historian http://127.0.0.1:8080 --from 2024-03-01 --to 2024-03-31 \
        --limit 60 --window 1m --out mfi.csv --keep kept.jsonl
    warm: 2.000000 s/L2
    cold: 1.154809 s/L2
    stuck: refused: reading 3 has a volume that doesn't increase
    noisy: refused: no region of 10 or more points fits a line with R2 of at least 0.99
    done: 2 indexed, 2 refused

Each run now has a row in the results file:

    $ cat mfi.csv
    run,started_at,status,mfi_s_per_l2,r_squared,points,first_time_s,last_time_s,reason
    warm,2024-03-01T08:00:00.000Z,ok,2.000000,1.000000,12,72,1128,
    cold,2024-03-01T08:00:01.000Z,ok,1.154809,1.000000,12,72,1128,
    stuck,2024-03-01T08:00:02.000Z,refused,,,,,,reading 3 has a volume that doesn't increase
    noisy,2024-03-01T08:00:03.000Z,refused,,,,,,no region of 10 or more points fits a line with R2 of at least 0.99

For your own plant, give its historian's address and request limit, and use new files. `--keep` is
optional, and `--help` lists every option. If the historian needs a bearer token, put it in
`HISTORIAN_TOKEN` and use https. If you move the tool, keep the files in out/ together.

## Running it again
If a backfill stops, run it again, and it carries on after the last finished run. A run that has a
row is skipped, even if the options have changed. To redo one, delete its row. To get past one that
the historian can never serve, add a row for it, such as `stuck,,skipped,,,,,,`.

**Each historian needs a results file of its own.** Rows go by id alone, so another historian's run
with the same id would be skipped without a word.

## Exit codes
| Code | Meaning |
|-|-|
| 0 | The command finished. After a backfill, every run has a result, though some may be refused. |
| 2 | An option or a setting is wrong. For `plot`, that includes a run that isn't kept, and an `--out` that doesn't end in `.svg` or is the kept file under any name. |
| 3 | The historian can't be used. It may be down, its reply may be unreadable, or another backfill may be using it. |
| 4 | The state folder can't be used, or a file is missing, damaged, unwritable or in use by another backfill. This is also the code if a backfill's `--keep` is its `--out` or another historian's, and if `reassess` can't print. |
| 101 | A backfill or `plot` couldn't write to standard output, or the tool met a bug of its own. |
| 102 | Memory ran out. |
| 141 | A backfill or `plot` was printing to a pipe that closed. |

## How the index is worked out
1. The times and the volumes have to strictly increase.
2. Readings in the *transient*, while the flow settles, are left out (`--transient`, 60s by default).
3. The *linear region* is the longest stretch of t/V against V that has at least `--min-points` (10)
   readings, and fits a least-squares line with R² of at least `--min-r2` (0.99).
4. Its slope is corrected from the run's temperature T and pressure P to 20 °C and 200 kPa:
   `slope × ((T + 42.5) / 62.5)^1.5 × P / 200`.
5. The rig's blank (`--blank`, 0) is subtracted, and what's left is rounded to six places.

The longest region takes in as much of a bend as R² allows. On made-up runs that end in cake
compression, that raised the index by up to 8% at 0.99, and 3% at 0.999. So ask for as good a fit as
your instruments can give.

Two things can give an `ok` row a wrong index, so plot any run that surprises you.
- **One far-off reading can set an index,** since it makes almost any fit look good. A last reading
  of 999999 s and 999 L, from a failed logger, turned an index of 2 into 0.917698, with an R² of
  0.997.
- **So can a meter's rounding, on nearly clean water.** With volumes to 0.01 L, a true 0.1 gave
  0.000000, and a true 0 gave 0.112958. This matters most when you measure a blank.

## The rig's blank
The *blank* is the index that your test rig shows on clean water, already corrected to 20 °C and
200 kPa. Give it in s/L² with `--blank`, as a finite number that's 0 or more. A backfill, `reassess`
and `plot` all take it, so give each the same one. It plays no part in choosing the region.

An index is never negative. One that rounds to zero from just below is written as 0.000000, and a
run that the blank would take any lower is refused.

An `ok` row doesn't say which blank it had, and a rerun leaves it alone. So to change the blank for
finished runs, use `reassess`, or backfill into a new file. The kept file is the same whatever the
blank. A plot's caption gives any blank but 0, and its points and fitted line stay as measured.

## Keeping the readings
With `--keep FILE`, a backfill adds a line of JSON to that *kept file* for each run that it fetches,
before the run's row. Every reading is kept exactly, even if the run is refused. The second form
below is only for a missing or malformed record.

    {"id":"a","started_at":"2024-03-01T08:00:00Z","temperature_c":20,"pressure_kpa":200,"readings":[{"time_s":72,"volume_l":1}]}
    {"id":"b","started_at":"2024-03-02T08:00:00Z","refused":"the historian has no readings for it"}

- A kept run with no row is judged from its line, without a query. To fetch a run again, delete its
  line as well as its row.
- A run that has an `ok` or `refused` row but no line is fetched and kept, and its row stays. So to
  keep what earlier backfills did, rerun them with `--keep`.
- Use a file for each historian. If the list gives a kept id another start, the backfill stops.
- A last line that a crash tore is dropped, with a notice. Other damage or a repeated id stops the
  command, which gives the line's number and leaves the file alone.
- Only one backfill can use the file at a time.
- A backfill starts by replacing the file with a fresh copy, so its folder needs room for one.

## Judging kept runs again, and plotting them
`reassess` and `plot` need only the kept file. They never change it, and work while a backfill is
adding to it. Both take `--transient`, `--min-points`, `--min-r2` and `--blank`.

`reassess` prints a results file for the kept runs, oldest first, within any `--from` and `--to`.

    $ out/fouling reassess --keep kept.jsonl --blank 1.5
    run,started_at,status,mfi_s_per_l2,r_squared,points,first_time_s,last_time_s,reason
    warm,2024-03-01T08:00:00.000Z,ok,0.500000,1.000000,12,72,1128,
    cold,2024-03-01T08:00:01.000Z,refused,,,,,,the blank of 1.5 s/L2 is more than the measured index of 1.154809
    stuck,2024-03-01T08:00:02.000Z,refused,,,,,,reading 3 has a volume that doesn't increase
    noisy,2024-03-01T08:00:03.000Z,refused,,,,,,no region of 10 or more points fits a line with R2 of at least 0.99

`plot` prints one run's result, and draws its t/V against V, with the transient, the linear region,
the fitted line and a caption. A refused run is drawn too, with a ring around any reading that its
reason names. The readings after the transient set the scale, and earlier ones that are off it are
marked at the edge.

    $ out/fouling plot --keep kept.jsonl --run cold --out cold.svg
    cold: 1.154809 s/L2

For 5,000 runs of 900 readings, the kept file is about 200 MB. Reading it takes about half a second
and 85 MB of memory. `reassess` takes up to about 8 s, if none of the runs has a linear region.

## What the historian has to serve
The historian has to answer these two queries with JSON. The first lists the completed runs that
started on those days by UTC, in any order, and the tool ignores any others. If `next` isn't null or
empty, the tool asks again with `&cursor=` and its value. The second gives one run's *record*, in
which pressure is the drop across the filter, time counts from the run's start, and volume is
cumulative.

    GET /runs?from=2024-03-01&to=2024-03-31
    {"runs": [{"id": "a", "started_at": "2024-03-01T08:00:00Z"}], "next": null}

    GET /readings?run=a
    {"temperature_c": 20, "pressure_kpa": 200, "readings": [{"time_s": 42, "volume_l": 1}]}

A record may have other fields, at any depth. A NaN, a stray byte or an address without quotes, such
as `http://plc/1`, in one changes nothing. But if a reply isn't strict JSON, it may be unclear where
such a field ends, as with `"2" filter"`, `1,5`, `//plc/1` or a stray bracket. Then the backfill
stops and writes no row for that run, until the historian is mended or you add a row to skip it.
NOTES.md has the rare text that passes for a comment or a nested value, and can hide a used field.

For a run that it doesn't have, the historian may give a 404, a 410 or a record with no readings. An
outage can look the same, or can give a record with no usable reading. A reading is *usable* if its
time and its volume are both finite numbers. So such a run is refused only if another in the date
range is being served with a usable reading. The tool tries the latest that has an `ok` row or is
below the blank, and then up to eight more. If none is served, the historian may be down, so the
backfill stops. If it isn't down, index a good run first and have the dates take it in, or add a row
to skip this one.

## The request limit
Queries are spaced evenly. After each reply, the tool waits for the *usual gap*, which is this
backfill's `--window` divided by its `--limit`.

Only one backfill runs against a historian at a time, from whatever folder, and a second stops at
once. Addresses with the same host and port are the same historian. A killed backfill never locks
the next one out.

The historian may *throttle* the tool, with a reply that asks it to wait. That counts as soon as its
status and headers have come, whatever becomes of its body. A later backfill, into any file, sends
nothing until any throttling wait has passed. If a query was left unanswered, it waits out that
query's 60 s timeout and then the usual gap. Setting the clock back never makes a wait longer than
it first was, but setting it forward between two backfills shortens it. A wait that's more than 10 s
beyond the usual gap is announced on standard error, with its length and cause.

For this the tool keeps a *state folder*, `~/.local/state/fouling/HOST/PORT`. If `XDG_STATE_HOME` or
else `LOCALAPPDATA` is set, it takes the place of `~/.local/state`, so set it alike for all your
backfills. The token is never kept. If what's kept there is damaged, the tool supposes that a query
was just left unanswered. If it can't use that folder, it stops and sends nothing more.

There's never a stale lock in that folder, so don't delete it. If it's deleted or moved during a
backfill, that backfill stops before its next query, even if the folder has been made again.
A later backfill can't know of a wait that was in the deleted folder, so it may query the historian
before that wait is over.

Other users, other computers, other programs and other host names for the same historian aren't
covered. If they share its limit at the same time, give each its share.

## What's proved, and what's only tested
The compiler proves the claims in src/ for every input, while a test tries only some. These are the
rules that you rely on, with how much of each is proved.

### An index comes from the longest linear region, and is never negative
- **Proved:** A run gets an index only if its times and volumes strictly increase and it has a
  linear region. The index is the longest such region's slope, corrected and less the blank as
  above, and is never negative. A blank never raises it or changes its region. A run that's refused
  for its readings, its conditions, its curve or the blank really has that fault.
- **Only tested:** The least-squares slope and R² are compared with published values and a reference
  in Python, and the temperature correction with published viscosities. Tests also cover which times
  and volumes are out of range, the words of each reason, and that a blank changes no other refusal.
  The arithmetic is floating point, so a run that's exactly on a boundary may fall on either side.

### Each run gets one row, oldest first
- **Proved:** A backfill records runs oldest first, and records none that it knows to be finished. A
  run that it records counts as finished only once its row is on the disk. The row's cells hold that
  run's own result, by the criteria and blank that were read from the command line. The backfill
  reads the list to its last page, and succeeds only if every listed run in the date range is
  finished.
- **Only tested:** Tests cover reading the command line, the CSV's header and quoting, and finding
  the finished runs after kills, power cuts, disk faults, editing and a second backfill. They also
  show that a backfill gets to its end when the historian works, since the proofs would let it stop.

### An outage or an unused field never gets a good run refused
- **Proved:** A throttling reply or a server error is never taken for an answer. A fetched run is
  judged or kept only if the historian served a usable reading, for some run, during that fetch.
  It's called missing or malformed only for its own last answer, and never if that's a well-formed
  record with readings. A record that's strict JSON is judged with no reading dropped, moved or
  changed.
- **Only tested:** Tests cover each query's address, the names of the JSON fields, skipping unused
  fields, which readings are usable, and telling a damaged record from an empty one or an error
  page. They also cover which other runs are tried, and that an outage changes no result, wherever
  it starts and ends. NOTES.md has the outages and the fields that can't be told from a bad run.

### The historian gets no more queries than its limit allows
- **Proved:** Every query, including a retry, waits for its turn at the rate limiter, which is then
  told to pause for long enough to keep every window within the limit. Each is saved as unanswered
  before it's sent, and that backfill clears it only once a status has come or it's known not to
  have been sent. A later backfill has the limiter pause for what's left of a saved wait, which runs
  down no faster than the clock and never grows.
- **Only tested:** Tests show that the limiter keeps to those pauses, and so that the limit holds
  through slow networks, kills, reruns and overlapping backfills. That supposes that a query never
  arrives after its 60 s timeout, or after the historian has closed the connection. Everything about
  waiting as long as a throttling reply asks is only tested. So are announcing waits, telling which
  addresses are one historian, and locking, reading, writing and losing the state folder.

### A kept run gives the same result as a fetched one
- **Proved:** A line reads back as the very run that it was made from. With `--keep`, a run gets its
  row only once it has a line, and a new line is on the disk by then. A run that's known to have a
  line gets no second one, and is judged without a query. The backfill succeeds only if every listed
  run that's known to be `ok` or `refused` has a line. `reassess` and `plot` judge what was kept as
  a backfill does, and neither uses the network. `reassess` makes a row for each kept run in the
  range, oldest first, and writes no file. `plot` writes only its image, after checking that this
  isn't the kept file.
- **Only tested:** Tests cover reading the kept file through crashes, damage and a backfill that's
  adding to it, finding the run that `--run` names, noticing another start for a kept run, and
  knowing the file under another name. They also cover what a plot shows, that the commands print
  the same rows and lines, and that a blank changes neither the kept file nor a plot's curve.

The ranges of the options, and that each id is printable, are checked as the tool runs.

## Finding your way in the code
| To see | Read, in src/ |
|-|-|
| The command line, and its three commands | main, backfill, reassess, plot |
| What every command knows of a run and its result | runs, outcomes |
| How an index is worked out | fouling, readings, region, line_fit |
| How a run is fetched, and told from an outage | fetch, historian, records, loose_json |
| How the request limit is kept | queries, ledger, throttle_cutoff |
| The results file and the kept file | results, kept_file, kept_run |
| How a plot is drawn | figure, axis, svg |

A module's tests are beside it, and share the runs in src/samples.tests. Those in src/scenes/ run
the whole tool against a fake historian, and the scripts in test/ run the built tool. To check
everything, run `stet prove --thorough` and then `stet test --thorough --scripts`. NOTES.md has the
rules that must always hold, and the finer ones that this page leaves out.
