// What one user's backfills share about a historian. Each historian has a folder under the user's
// state folder, and the backfill that's using it holds that folder's lock.
import io
import net
import settings

// Another backfill has this historian's ledger open.
pub data InUse {}

// The state folder can't be used, so nothing more may be sent.
pub data NotKept { reason: Text }

// While this is open, other backfills are kept away from the historian. A kill closes it too.
pub unique type Ledger { lock: io.Lock }

// Only the host and the port decide the folder, so no path, query or token is kept.
pub fn folder_for(historian: net.Destination) -> Path fails NotKept {
  state = state_folder() catch e { fail NotKept { reason: "{e}" } }
  "{state}/{host_name(historian.host)}/{historian.port}"
}

fn state_folder() -> Path fails settings.Invalid {
  // A relative one would differ between working folders, and the XDG rules say to ignore it.
  if settings.path("XDG_STATE_HOME/fouling") is some(path) and path.display().starts_with("/") {
    return path
  }

  settings.path("LOCALAPPDATA/fouling")
    else settings.path("HOME/.local/state/fouling")
    else fail settings.invalid("HOME", "it isn't set")
}

// A destination's host is in lowercase already, but an IPv6 address has many spellings.
fn host_name(host: Str) -> Text {
  if Url.host_kind(host) is some(:v6(high, low)) { "{high.hex(16)}{low.hex(16)}" } else { host }
}

pub fn Ledger.open(folder: Path) -> Ledger fails InUse | NotKept {
  claim if succeeds { io.lock returned _ }

  io.make_private_folders(folder) catch e { fail NotKept { reason: "{e}" } }
  lock = io.lock("{folder}/", wait: 0s) catch e {
    if e.reason is :busy { fail InUse {} }
    fail NotKept { reason: "{e}" }
  }

  Ledger { lock }
}
