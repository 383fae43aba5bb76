// What one user's backfills share about a historian. Each historian has a folder under the user's
// state folder. The backfill that's using the historian holds that folder's lock, and keeps a file
// there which says how long the next backfill would have to wait.
import bytes { Bytes }
import clock
import crc
import io
import net
import settings

// Another backfill has this historian's ledger open.
pub data InUse {}

// The state folder can't be used, so nothing more may be sent.
pub data LedgerFault { reason: Text }

// Takes a step that finds or uses the state folder. Whatever goes wrong in it is a LedgerFault.
fn or_fault<T, E: Shown>(step: fn() -> T fails E) -> T fails LedgerFault {
  step() catch e { fail LedgerFault { reason: "{e}" } }
}

// A query is taken to reach the historian within this time, or never.
pub const query_timeout = 60s

// The historian is owed silence for this long.
pub data Debt { cause: Cause, length: Duration }

pub table Cause | description: Str {
  throttled     | "the historian is throttling queries"
  unanswered    | "an earlier backfill left a query unanswered"
  damaged       | "the state folder was damaged, so a query may have been left unanswered"
}

// What the file holds, after a checksum. The debt counts from `saved_at`.
data Entry { debt: Debt?, saved_at: Moment }
Entry is Bytes { is_saved = true }

// While this is open, other backfills are kept away from the historian. A kill closes it too.
// `folder` is the one that's locked, which was at `path` when it was opened.
pub unique type Ledger { lock: io.Lock, folder: io.Folder, path: Path }

const file_name = "owed"

// Only the host and the port decide the folder, so no path, query or token is kept.
pub fn folder_for(historian: net.Destination) -> Path fails LedgerFault {
  state = or_fault(state_folder)
  "{state}/{host_name(historian.host)}/{historian.port}"
}

fn state_folder() -> Path fails settings.Invalid {
  // A relative one would differ between working folders, and the XDG rules say to ignore it.
  if settings.path("XDG_STATE_HOME/fouling") is some(path) and path.display().starts_with("/") {
    return path
  }

  settings.path("LOCALAPPDATA/fouling")
    else settings.path("HOME/.local/state/fouling")
    else fail settings.invalid("HOME", "it isn't set")
}

// A destination's host is in lowercase already, but an IPv6 address has many spellings.
fn host_name(host: Str) -> Text {
  if Url.host_kind(host) is some(:v6(high, low)) { "{high.hex(16)}{low.hex(16)}" } else { host }
}

pub fn Ledger.open(path: Path) -> Ledger fails InUse | LedgerFault {
  claim if succeeds { io.Folder.lock returned _ }

  or_fault(() => lock_folder(path)) else fail InUse {}
}

// Returns none if another backfill has the lock.
fn lock_folder(path: Path) -> Ledger? fails io.Error {
  io.make_private_folders(path)
  folder = io.Folder.open_to_edit(path)
  lock = folder.lock(wait: 0s) catch io.Error { reason: :busy, .. } { return none }
  Ledger { lock, folder, path }
}

// Returns what's left of the debt that earlier backfills ran up.
pub fn Ledger.take_over(self) -> Debt? fails LedgerFault {
  contents = try or_fault(() => @read_file())
  debt = match decode(contents) {
    some(entry) => entry.debt_at(Clock.now())
    none => some(Debt { cause: :damaged, length: query_timeout })
  }

  // Otherwise damage, or a date in the future, would start the wait afresh at every rerun.
  @save(debt)
  debt
}

// Returns none if no backfill has saved anything here.
fn Ledger.read_file(self) -> List<u8>? fails io.Error {
  @folder.read(file_name) catch io.Error { reason: :missing, .. } { return none }
}

fn Entry.debt_at(self, now: Moment) -> Debt? {
  // Whatever the clock says, the wait is never longer than it first was.
  claim if result is some(left) {
    @debt is some(debt) and left.cause == debt.cause and left.length <= debt.length
  }

  // Nor does it end early, unless the clock was set back and all of it is waited for again.
  claim if @debt is some(debt) {
    max(now, @saved_at) + (result?.length else 0s) >= @saved_at + debt.length
  }

  debt = try @debt
  passed = max(now - @saved_at, 0s)
  if passed >= debt.length { none } else { Debt { ..debt, length: debt.length - passed } }
}

// Records that a query is about to be sent, and may never be answered.
pub fn Ledger.save_query(self) fails LedgerFault {
  claim if succeeds {
    last Ledger.save(_, saved) returned _
      and saved is some(debt)
      and debt.cause is :unanswered
      and debt.length > query_timeout
  }

  // The query's timeout starts only after the save, so the debt has to cover that too. Half of the
  // lead is for saving, and half for getting the query on its way.
  var lead = 1s
  loop {
    started = Clock.monotonic()
    @save(Debt { cause: :unanswered, length: query_timeout + lead })
    taken = clock.since(started)
    if taken <= lead / 2 { return }
    lead = taken * 4
  }
}

// Replaces the debt with this one, which counts from now. Fails if the folder is no longer at its
// path, since the next backfill would then meet neither the lock nor the debt.
pub fn Ledger.save(self, debt: Debt?) fails LedgerFault {
  // If a power cut undoes the clearing of a debt, that only costs a wait.
  contents = encode(Entry { debt, saved_at: Clock.now() })
  or_fault(() => @folder.save(file_name, contents, durable: debt is not none))
  if not or_fault(() => @is_in_place()) {
    fail LedgerFault { reason: "{@folder.name} has been moved or replaced" }
  }
}

fn Ledger.is_in_place(self) -> Bool fails io.Error {
  io.stat(@path) is some(found) and @folder.stat() is some(locked) and found.is_same_file(locked)
}

fn encode(entry: Entry) -> List<u8> {
  encoded = bytes.encode(entry)
  concat([crc.crc32(0, encoded).be_bytes(), encoded])
}

// Returns none if the file is damaged.
fn decode(contents: [u8]) -> Entry? {
  checksum = try contents.be32(0)
  if checksum != crc.crc32(0, contents[4..]) { return none }
  bytes.try_decode<Entry>(contents[4..])
}
