// Fetches a run, and tells a fault of that run from an outage of the historian.
//
// A refusal is final, and the historian's readings may be down while its list of runs works. Only a
// usable reading shows that they aren't. So:
// 1. A well-formed record that has a usable reading is taken at once.
// 2. After any other answer, the run is asked for again. If an outage could have given that answer,
//    some other runs, its *witnesses*, are asked for first.
// 3. The last answer stands if it, or a witness just before it, had a usable reading. Otherwise the
//    backfill stops, and nothing is refused.
import ./historian { get_run }
import ./ledger { LedgerFault }
import ./queries { Connection, Unavailable }
import ./records { Answer }
import ./runs { Fetched, ListedRun, RunId }

// How many runs from across the list are asked for, to tell a missing run from an outage.
const max_witnesses = 8

// `listed` is oldest first, and `measured` has the ids of the runs whose index has been measured.
pub fn fetch_run(
  edit connection: Connection,
  run: ListedRun,
  listed: [ListedRun],
  measured: Set<Text>,
) -> Fetched fails Unavailable | LedgerFault {
  claim if succeeds and result is :served(found) {
    last get_run(_, id) returned answer
      and id == run.id
      and answer is :whole(sent)
      and identical(sent, found)
  }

  // A run is blamed only for its own last answer.
  claim if succeeds and result is :refused(_) {
    last get_run(_, id) returned answer and id == run.id and answer is :damaged(_, _) | :missing
  }

  // An outage that serves no usable reading settles nothing, even if its records are well formed.
  claim if succeeds {
    any get_run(_, _) returned answer { answer.has_usable_reading() }
  }

  // Nothing that happens to another run stops the backfill at this one, which is always asked
  // again, unless the ledger has failed and nothing more may be sent.
  claim if not (fails LedgerFault) {
    after get_run(_, id) failed _ { id == run.id or get_run(id: run.id) called }
  }

  claim if not (fails LedgerFault) {
    after get_run(_, id) returned _ { id == run.id or get_run(id: run.id) called }
  }

  first = get_run(edit connection, run.id)
  if first is :whole(found) and first.has_usable_reading() { return :served(found) }

  witnesses: List<RunId> = if may_be_outage(first) {
    pick_witnesses(run, listed, measured)
  } else {
    []
  }

  var latest = recheck(edit connection, run.id, witnesses)
  if latest.may_be_new_outage(first) { latest = recheck(edit connection, run.id, witnesses) }
  latest.settle(witness_count: witnesses.size)
}

// Whether this may be either the run's own fault or an outage. What isn't a record at all is never
// the run's fault.
fn may_be_outage(answer: Answer) -> Bool {
  answer is not :not_a_record and not answer.has_usable_reading()
}

// A run's later answer, and whether a witness had a usable reading just before it.
data Recheck { answer: Answer, is_witnessed: Bool }

fn recheck(edit connection: Connection, id: RunId, witnesses: [RunId]) -> Recheck
    fails Unavailable | LedgerFault {
  is_witnessed = serves_any(edit connection, witnesses)
  Recheck { answer: get_run(edit connection, id), is_witnessed }
}

// If the answer has changed, an outage may have begun since the witness was served. That mustn't
// supply the reason for a run that has another fault.
fn Recheck.may_be_new_outage(self, first: Answer) -> Bool {
  // A whole record may have a NaN, which doesn't equal itself.
  is_unchanged = @answer == first or (@answer is :whole(_) and first is :whole(_))
  @is_witnessed and may_be_outage(@answer) and not is_unchanged
}

fn Recheck.shows_historian_is_up(self) -> Bool { @is_witnessed or @answer.has_usable_reading() }

fn Recheck.settle(take self, witness_count: Size) -> Fetched fails Unavailable {
  match @answer {
    :not_a_record => fail Unavailable { reason: "its reply isn't a run's record" }
    _ if not @shows_historian_is_up() => fail Unavailable {
      reason: "it has no readings for this run, and gave none for any other ({witness_count} tried), so it may be down",
    }
    :whole(found) => :served(found)
    :damaged(fault, _) => :refused("its record is malformed: {fault}")
    :missing => :refused("the historian has no readings for it")
  }
}

fn serves_any(edit connection: Connection, ids: [RunId]) -> Bool fails LedgerFault {
  claim if succeeds and result {
    any get_run(_, _) returned answer { answer.has_usable_reading() }
  }

  for id in ids {
    // The fault may be that run's alone. If it isn't, the missing run's next query meets it.
    answer = get_run(edit connection, id) catch Unavailable(_) { continue }
    if answer.has_usable_reading() { return true }
  }

  false
}

// Picks a few other runs, so that an outage doesn't cost a query for every run. The latest that has
// an index comes first, since it has been served before. The rest are from across the list, latest
// first, since a historian drops its oldest readings first.
fn pick_witnesses(run: ListedRun, listed: [ListedRun], measured: Set<Text>) -> List<RunId> {
  claim every i, other in listed {
    is_latest = every j in i + 1..listed.size { not measured.has(listed[j].id) }
    if other.id != run.id and measured.has(other.id) and is_latest { result.first() == other.id }
  }

  others = listed.filter(other => other.id != run.id).reversed()
  var picked = List<RunId>()
  if others.first_where(other => measured.has(other.id)) is some(latest) { picked.push(latest.id) }

  count = min(others.size, max_witnesses)
  for i in 0..count { picked.push_unique(others[i * others.size / count].id) }
  picked
}
