// The historian's two queries, which README.md describes: for the list of runs, and for one run.
import json { Json }
import time { Date }
import ./ledger { LedgerFault }
import ./loose_json
import ./queries { Connection, Unavailable }
import ./records { Answer, read_answer }
import ./runs { ListedRun }

// Both days are included, and are in UTC.
pub data Days { first: Date, last: Date }

data Page is Json { runs: List<ListedRun>, next: Text? }

spec fn Days.has(self, run: ListedRun) -> Bool { @first <= time.date(run.started_at) <= @last }

spec fn keeps_every_run(runs: [ListedRun], days: Days) -> Bool {
  every get_page(_, _, _) returned page {
    every run in page.runs {
      if days.has(run) { runs.has(run) }
    }
  }
}

// Returns the runs that started on these days, in the historian's order.
pub fn list_runs(edit connection: Connection, days: Days) -> List<ListedRun>
    fails Unavailable | LedgerFault {
  claim if succeeds {
    every run in result { days.has(run) }
  }

  // No run in the range is dropped, and the last page that's read has no page after it.
  claim if succeeds { keeps_every_run(result, days) }
  claim if succeeds {
    last get_page returned page and (page.next is none or page.next == "")
  }

  var runs = List<ListedRun>(), cursors = Set<Text>(), cursor = ""
  loop {
    invariant keeps_every_run(runs, days)

    page = get_page(edit connection, days, cursor)
    runs.append(page.runs.filter(run => days.first <= time.date(run.started_at) <= days.last))
    cursor = page.next else ""
    if cursor.is_empty() { return runs }
    if cursors.has(cursor) {
      fail Unavailable { reason: "its list of runs goes round in a circle" }
    }

    cursors.add(cursor)
  }
}

// The first page's cursor is empty.
fn get_page(edit connection: Connection, days: Days, cursor: Str) -> Page
    fails Unavailable | LedgerFault {
  claim if succeeds {
    last Connection.get(_, _) returned answer
      and answer is some(served)
      and json.decode<Page>(served) returns page
      and page == result
  }

  reply = if cursor.is_empty() {
    connection.get("/runs?from={days.first}&to={days.last}")
  } else {
    connection.get("/runs?from={days.first}&to={days.last}&cursor={cursor}")
  }

  body = reply else fail Unavailable { reason: "it has no list of runs at this address" }
  json.decode<Page>(body) catch e {
    fail Unavailable { reason: "its list of runs is malformed: {loose_json.describe(e)}" }
  }
}

pub fn get_run(edit connection: Connection, id: Str) -> Answer fails Unavailable | LedgerFault {
  claim if succeeds {
    last Connection.get(_, _) returned reply and match reply {
      some(body) => identical(result, read_answer(body))
      none => result is :missing
    }
  }

  body = connection.get("/readings?run={id}") else return :missing
  read_answer(body)
}
