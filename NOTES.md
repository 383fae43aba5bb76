# Notes

## Rules that must always hold
1. A run's readings are used only if both its times and its volumes strictly increase.
2. Every index comes from the longest region after the transient that has enough points and fits a
   line well enough. A run with no such region is refused, with its reason.
3. No index is negative, whatever the blank.
4. The historian never gets more queries in any window than its limit allows, counting retries and
   all of one user's backfills on one computer, however they overlap, are killed or are rerun. It
   gets none during a wait that it asked for in seconds, unless the folder that recorded the wait
   was deleted.
5. Runs are processed oldest first, and each gets exactly one result, however often the backfill is
   stopped and rerun.
6. A good run is never recorded as refused just because the historian was busy or down, or for a
   field that the tool doesn't use. Only a usable reading, which has finite numbers for both its
   time and its volume, shows that the historian is up. Kept readings don't.
7. A kept run's row is byte for byte what a backfill with those criteria and that blank gives from
   the answer that was kept, and its plot shows that same result.
8. However often it's killed and rerun, a backfill with `--keep` ends with exactly one line for each
   listed run whose row is `ok` or `refused`. A run's line is on the disk before its row.
9. `reassess` and `plot` never change the kept file, and nothing changes a damaged one.
10. The blank comes off the corrected index, before rounding. It never changes a region, a plot's
    points or line, or what's kept. A run that's refused without it is refused for the same reason.

## Other rules
These are the rules that a user would notice, and that neither SPEC.md nor README.md gives.

### The index
- The longest region is the one with the most readings, and the earliest wins a tie. If it falls,
  the run is refused, and the tool doesn't fall back on a shorter one. A level line counts as a
  perfect fit, and has an index of 0.
- A reading with no volume has no t/V, so it's in no region.
- A run is refused if its temperature is outside 0 to 100 °C, its pressure isn't positive, or a time
  or a volume is negative. It's also refused if a time, volume or pressure is above 1e30, or is
  below 1e-30 and not zero.
- A blank that's copied from a run's row doesn't refuse that run, unless its index was exactly
  halfway between two sixth places.

### Waiting and retrying
- **The first query** waits for the usual gap and a second more, or longer if the historian is owed
  a wait.
- **Throttling** is a 408, 429 or 5xx with a Retry-After, which is waited out for up to a day, or a
  429 without one, which costs a whole window. A Retry-After that's a date goes by this computer's
  clock. The body of any reply with one of those statuses isn't waited for.
- **A failed query** is tried eight times, over more than a minute. Giving up stops the backfill,
  unless the query was only to check on a missing run. The tool's own pauses between tries are
  announced like any other wait, rounded up to a whole second, but don't bind a later backfill. Over
  https, a 200 with no stated length counts as failed unless the server ends TLS properly.
- **A query is unanswered** if it may have been sent and no status came, as when the connection
  closes. Headers that are cut short or aren't valid HTTP count as no reply, whatever their status.
  A query that couldn't connect leaves nothing owed, and only a backfill's last query counts. A
  later backfill allows a second more than the timeout, or more on a slow disk, since the query was
  recorded just before it was sent.
- A host's case, the spelling of an IPv6 address and whether a default port is written don't make
  another historian. An XDG_STATE_HOME that's a relative path is ignored.

### The historian's replies
- **These stop the backfill,** and refuse nothing: a list that's malformed or isn't strict JSON
  throughout, an id that isn't printable text, a redirect, a refused token, a reply over 256 MiB,
  and a second answer for a run that isn't a record at all, such as a web page, an error in JSON, or
  JSON that's cut short.
- **A malformed record** that has a usable reading is refused at the second answer. A bare NaN,
  Infinity or -Infinity as a time, volume, temperature or pressure is malformed, and the reason
  names the field. So is a comment between fields, or a trailing comma.
- **In an unused field,** `//` and `/*` start a comment, except in an address. The field's end is
  unclear if such a comment would hide another field's name, unless it's in or after a value that's
  JSON without it. After unused text that isn't JSON, a comment between fields makes the end unclear
  too, and a trailing comma is part of the text. Stray brackets in two fields that pair up to look
  like a nested object or list can't be told from one, and what's between them is skipped.
- **A run that's missing,** or has no usable reading, is refused only if another run is served
  between two such answers. If those two differ, the check is made once more, and a third gives the
  reason. The other runs come from across the date range, and may be finished ones.
  None is tried twice in a check, and one whose query fails is passed over. If none is served, the
  backfill says how many were tried. An outage that hits just some runs or queries, or gives false
  readings or only some of them, can't be told from the truth, so those runs are judged by what was
  served.

### The files
- Runs that started together go in order of id. A run that's listed twice goes by its earlier start,
  both for its row and against the kept file. A rerun with an earlier `--from` adds the older runs
  at the end of the results file.
- An id that a spreadsheet would run as a formula is written with a `'` before it.
- A second backfill into the same results file stops at once. Wrong options are reported first, then
  faults of the results file, then those of the kept file, and then a historian that's in use. So a
  backfill that gives way has made its files.
- A last row that a crash may have torn is dropped, and is printed on standard error. That's one
  with zero bytes in it, or one with no line ending that lacks some cells or is a refusal. A results
  file with any other damage, or with another header, is left alone, and the backfill doesn't start.
- A kept file's last line is torn if it's the start of a JSON object with no line ending, or if zero
  bytes break into it. One that's whole but for its line ending is kept. Empty lines and CR LF are
  passed over. A file that starts with a byte-order mark is read as it is without it, and keeps it.
  A line that has an unknown field, an empty list of readings, or fields of both forms is damage.
- A backfill gives no row to a kept run that the historian no longer lists, though `reassess` does.
- A run that has an `ok` row, but that the historian has since lost, is kept as a refused line, on
  the usual evidence. To ask for it again, delete that line.

### Plots
- `plot` prints no result if it doesn't save its image.
- A run that's refused for being below the blank still has its region and line in its plot.
- The V axis ends at the readings after the transient, if there are any, so a wild volume in the
  transient is marked at the edge too.
- A reading that has no volume or is out of range is left out. If it's the one that a reason names,
  the caption says so.
- An id's U+FFFE or U+FFFF is plotted as U+FFFD, since SVG can't hold them.
