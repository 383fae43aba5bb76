# Notes

## Open questions about the spec
None.

## Rules that must always hold
1. A run's readings are used only if both its times and its volumes strictly increase.
2. Every index comes from the longest region after the transient that has enough points and fits a
   line well enough. A run with no such region is refused, with its reason.
3. No index is negative, whatever the blank.
4. The historian never gets more queries in any window than its limit allows, counting retries and
   all of one user's backfills on one computer, however they overlap, are killed or are rerun. It
   gets none during a wait that it asked for in seconds, unless the folder that recorded the wait
   was deleted.
5. Runs are processed oldest first, and each gets exactly one result, however often the backfill is
   stopped and rerun.
6. A good run is never recorded as refused just because the historian was busy or down, or for a
   field that the tool doesn't use. Only a usable reading, which has finite numbers for both its
   time and its volume, shows that the historian is up. Kept readings don't.
7. A kept run's row is byte for byte what a backfill with those criteria and that blank gives from
   the answer that was kept, and its plot shows that same result.
8. However often it's killed and rerun, a backfill with `--keep` ends with exactly one line for each
   listed run whose row is `ok` or `refused`. A run's line is on the disk before its row.
9. `reassess` and `plot` never change the kept file, and nothing changes a damaged one.
10. The blank comes off the corrected index, before rounding. It never changes a region, a plot's
    points or line, or what's kept. A run that's refused without it is refused for the same reason.

## Other rules
- The longest region is the one with the most readings, and the earliest wins a tie. Runs that
  started together go in order of id.
- If the longest region falls, the run is refused. The tool doesn't fall back on a shorter one.
- An index has six decimal places, so one below 0.0000005 s/L² is written as 0.000000.
- A run whose index less the blank rounds to zero gets 0.000000, even from just below. So a blank
  that's copied from a run's row doesn't refuse that run, unless its index was exactly halfway
  between two sixth places. A run that's further below the blank is refused.
- A run that's refused for being below the blank still has its region and line in its plot.
- A level line counts as a perfect fit, and has an index of 0.
- A reading with no volume isn't plotted.
- A run is refused if its temperature is outside 0 to 100 °C, its pressure isn't positive, or a time
  or a volume is negative. It's also refused if a time, volume or pressure is above 1e30, or is below
  1e-30 and not zero.
- Queries are spaced evenly, at least the window divided by the limit after the previous reply. The
  first waits that long and a second more, or longer if the historian is owed a wait. The gap is the
  one that this backfill's own options give.
- Throttling is waited out for as long as Retry-After says, up to a day. A 429 without it waits a
  whole window. After eight failed tries, which take over a minute, a query is given up on. That
  stops the backfill, unless it was only asking for another run to check on a missing one.
- The body of a 408, 429 or 5xx isn't waited for. A reply whose headers are cut short or aren't valid
  HTTP counts as no reply, whatever its status.
- A Retry-After that's a date goes by this computer's clock.
- Over https, a 200 with no stated length is asked for again unless the server ends TLS properly.
- A later backfill is held to a Retry-After on a 408, 429 or 5xx, and to the window after a 429
  without one. It isn't held to the tool's own pauses between failed tries.
- The tool's own pauses between failed tries are announced like any other long wait. An announced
  length is rounded up to a whole second.
- A query is unanswered if it may have been sent and no status came, as when the connection closes.
  One that couldn't connect leaves nothing owed, and only a backfill's last query counts. A later
  backfill allows a second more than the timeout, or more on a slow disk, since the query was
  recorded just before it was sent.
- A run whose record is malformed, but has a usable reading in it, is refused at the second answer. A
  bare NaN, Infinity or -Infinity as a time, volume, temperature or pressure is malformed, and the
  reason names the field.
- A record's unused fields are skipped whatever they hold. If it's unclear where one ends, the reply
  isn't a record at all. The list of runs has to be strict JSON throughout.
- In an unused field, `//` and `/*` start a comment, except in an address such as `http://plc/1`. If
  that would hide another field's name, the end is unclear, unless the comment is in or after a value
  that's JSON without it. Stray brackets in two fields that pair up to look like a nested object or
  list can't be told from one, and what's between them is skipped.
- A comment between fields makes a record malformed, and so does a trailing comma. But after unused
  text that isn't JSON, such a comment makes its end unclear, and such a comma is part of it.
- A run that gets a 404, a 410, or a record with no usable reading is refused only if another run's
  usable reading is served between two such answers. The latest listed run in the date range that has
  an `ok` row, or was refused for being below the blank, is tried first, and then up to eight from
  across the range, even finished ones. None is tried twice in a check, and one whose query fails is
  passed over, after the usual tries. If none is served, the backfill stops, and says how many were
  tried. If the run's two answers differ, the check is made once more, and a third gives the reason.
- An outage that hits just some runs or queries, or gives false readings or only some of them, can't
  be told from the truth, and those runs are judged by what was served.
- These stop the backfill, and refuse nothing: a malformed list, an id that isn't printable text, a
  redirect, a refused token, a reply over 256 MiB, and a second answer for a run that isn't a record
  at all, such as a web page, an error in JSON, or JSON that's cut short.
- If standard output can't be written, `reassess` exits with 4, and a backfill or `plot` with 101.
- A rerun with an earlier `--from` adds the older runs at the end of the file.
- A last row that a crash may have torn is dropped, and is printed on standard error. That's one
  with zero bytes in it, or one with no line ending that lacks some cells or is a refusal. A file
  with any other damage, or with another header, is left alone, and the backfill doesn't start.
- An id that a spreadsheet would run as a formula is written with a `'` before it.
- A second backfill into the same file exits with 4 at once. Wrong options and faults of the results
  file are reported before a historian that's in use, so one that gives way has made its file.
- A host's case, the spelling of an IPv6 address and whether a default port is written don't make
  another historian. An XDG_STATE_HOME that's a relative path is ignored.
- A kept file's last line is torn if it's the start of a JSON object with no line ending, or if zero
  bytes break into it. One that's whole but for its line ending is kept. Blank lines and CR LF are
  passed over. A file that starts with a byte-order mark is read as it is without it, and keeps it.
- A kept line that has an unknown field, an empty list of readings, or fields of both forms is damage.
- A backfill gives no row to a kept run that the historian no longer lists, though `reassess` does.
- A run that has an `ok` row, but that the historian has since lost, is kept as a refused line, on the
  usual evidence. To ask for it again, delete that line.
- A run that's listed twice goes by its earlier start, both for its row and against the kept file.
- Faults of the kept file are reported after those of the results file, and before a historian
  that's in use. A backfill whose `--keep` is its `--out` exits with 4.
- `plot` exits with 2 if its `--out` is the kept file under any name, and with 4 if it can't be saved.
  Either way it prints no result.
- A plot's V axis ends at the readings after the transient, if there are any, so a wild volume in the
  transient is marked at the edge too.
- If the reading that a reason names has no volume or is out of range, it's left out of the plot like
  any other, and the caption says so.
- An id's U+FFFE or U+FFFF is plotted as U+FFFD, since SVG can't hold them.
