// The historian's API, which README.md describes.
import json { Json }
import time { Date }
import ./ledger { NotKept }
import ./loose_json
import ./queries { Connection, Unavailable }
import ./records { Answer, read_answer }
import ./runs { Fetched, ListedRun, RunId }

// Both days are included, and are in UTC.
pub data Days { first: Date, last: Date }

data Page is Json { runs: List<ListedRun>, next: Text? }

// How many runs from across the list are asked for, to tell a missing run from an outage.
const max_witnesses = 8

spec fn Days.has(self, run: ListedRun) -> Bool { @first <= time.date(run.started_at) <= @last }

spec fn keeps_every_run(runs: [ListedRun], days: Days) -> Bool {
  every get_page(_, _, _) returned page {
    every run in page.runs {
      if days.has(run) { runs.has(run) }
    }
  }
}

// Returns the runs that started on these days, in the historian's order.
pub fn list_runs(edit connection: Connection, days: Days) -> List<ListedRun>
    fails Unavailable | NotKept {
  claim if succeeds {
    every run in result { days.has(run) }
  }

  // No run in the range is dropped, and the last page that's read has no page after it.
  claim if succeeds { keeps_every_run(result, days) }
  claim if succeeds {
    last get_page returned page and (page.next is none or page.next == "")
  }

  var runs = List<ListedRun>(), cursors = Set<Text>(), cursor = ""
  loop {
    invariant keeps_every_run(runs, days)

    page = get_page(edit connection, days, cursor)
    runs.append(page.runs.filter(run => days.first <= time.date(run.started_at) <= days.last))
    cursor = page.next else ""
    if cursor.is_empty() { return runs }
    if cursors.has(cursor) {
      fail Unavailable { reason: "its list of runs goes round in a circle" }
    }

    cursors.add(cursor)
  }
}

// The first page's cursor is empty.
fn get_page(edit connection: Connection, days: Days, cursor: Str) -> Page
    fails Unavailable | NotKept {
  claim if succeeds {
    last Connection.get(_, _) returned answer
      and answer is some(served)
      and json.decode<Page>(served) returns page
      and page == result
  }

  reply = if cursor.is_empty() {
    connection.get("/runs?from={days.first}&to={days.last}")
  } else {
    connection.get("/runs?from={days.first}&to={days.last}&cursor={cursor}")
  }

  body = reply else fail Unavailable { reason: "it has no list of runs at this address" }
  json.decode<Page>(body) catch e {
    fail Unavailable { reason: "its list of runs is malformed: {loose_json.describe(e)}" }
  }
}

// A refusal is final, and the historian's readings may be down while its list of runs works. So a
// run is refused only after a second bad answer, and nothing is returned without evidence that
// readings are being served: a usable one in the run's own record, or else in another run's.
// `listed` is oldest first, and `measured` has the ids of the runs that have an index, before any
// blank is taken off.
pub fn fetch_run(
  edit connection: Connection,
  run: ListedRun,
  listed: [ListedRun],
  measured: Set<Text>,
) -> Fetched fails Unavailable | NotKept {
  claim if succeeds and result is :served(found) {
    last get_run(_, id) returned answer
      and id == run.id
      and answer is :whole(sent)
      and identical(sent, found)
  }

  // A run is blamed only for its own last answer.
  claim if succeeds and result is :refused(_) {
    last get_run(_, id) returned answer and id == run.id and answer is :damaged(_, _) | :missing
  }

  // An outage that serves no usable reading settles nothing, even if its records are well formed.
  claim if succeeds {
    any get_run(_, _) returned answer { answer.has_usable_reading() }
  }

  // Nothing that happens to another run stops the backfill at this one, which is always asked
  // again, unless the ledger has failed and nothing more may be sent.
  claim if not (fails NotKept) {
    after get_run(_, id) failed _ { id == run.id or get_run(id: run.id) called }
  }

  claim if not (fails NotKept) {
    after get_run(_, id) returned _ { id == run.id or get_run(id: run.id) called }
  }

  first = get_run(edit connection, run.id)
  if first is :whole(found) and first.has_usable_reading() { return :served(found) }
  others: List<RunId> = if needs_witness(first) { witnesses(run, listed, measured) } else { [] }
  var is_serving = serves_any(edit connection, others), latest = get_run(edit connection, run.id)

  // An outage that has just begun mustn't supply the reason for a run that has another fault.
  if is_serving and needs_witness(latest) and not are_alike(latest, first) {
    is_serving = serves_any(edit connection, others)
    latest = get_run(edit connection, run.id)
  }

  is_up = is_serving or latest.has_usable_reading()
  match latest {
    :whole(found) if is_up => :served(found)
    :damaged(fault, _) if is_up => :refused("its record is malformed: {fault}")
    :missing if is_up => :refused("the historian has no readings for it")
    :not_a_record => fail Unavailable { reason: "its reply isn't a run's record" }
    else => fail Unavailable {
      reason: "it has no readings for this run, and gave none for any other ({others.size} tried), so it may be down",
    }
  }
}

fn serves_any(edit connection: Connection, ids: [RunId]) -> Bool fails NotKept {
  claim if succeeds and result {
    any get_run(_, _) returned answer { answer.has_usable_reading() }
  }

  for id in ids {
    // The fault may be that run's alone. If it isn't, the missing run's next query meets it.
    answer = get_run(edit connection, id) catch Unavailable(_) { continue }
    if answer.has_usable_reading() { return true }
  }

  false
}

// Picks a few other runs, so that an outage doesn't cost a query for every run. The latest that has
// an index comes first, since it has been served before. The rest are from across the list, latest
// first, since a historian drops its oldest readings first.
fn witnesses(run: ListedRun, listed: [ListedRun], measured: Set<Text>) -> List<RunId> {
  claim every i, other in listed {
    is_latest = every j in i + 1..listed.size { not measured.has(listed[j].id) }
    if other.id != run.id and measured.has(other.id) and is_latest { result.first() == other.id }
  }

  others = listed.filter(other => other.id != run.id).reversed()
  var picked = List<RunId>()
  if others.first_where(other => measured.has(other.id)) is some(latest) { picked.push(latest.id) }

  count = min(others.size, max_witnesses)
  for i in 0..count { picked.push_unique(others[i * others.size / count].id) }
  picked
}

// Whether this may be either the run's own fault or an outage.
fn needs_witness(answer: Answer) -> Bool {
  answer is not :not_a_record and not answer.has_usable_reading()
}

// A whole record may have a NaN, which doesn't equal itself.
fn are_alike(one: Answer, other: Answer) -> Bool {
  one == other or (one is :whole(_) and other is :whole(_))
}

fn get_run(edit connection: Connection, id: Str) -> Answer fails Unavailable | NotKept {
  claim if succeeds {
    last Connection.get(_, _) returned reply and match reply {
      some(body) => identical(result, read_answer(body))
      none => result is :missing
    }
  }

  body = connection.get("/readings?run={id}") else return :missing
  read_answer(body)
}
