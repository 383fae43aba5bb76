// fouling --historian URL --from DATE --to DATE --out FILE --limit N [--keep FILE]
// fouling reassess --keep FILE
// fouling plot --keep FILE --run ID --out NAME.svg
//
// Works out the modified fouling index of each filtration run that a plant historian has for these
// days. If the historian needs a bearer token, it's in HISTORIAN_TOKEN.
import cli
import client
import error
import io
import net
import settings
import system
import time { Date }
import web
import ./backfill
import ./fouling { Blank, Criteria }
import ./historian { Days }
import ./kept_file { KeptFile, KeptFileFault }
import ./ledger { InUse, Ledger, LedgerFault }
import ./plot { NotSaved }
import ./queries { Connection, QueryCount, RequestLimit, Turns, Unavailable, Window }
import ./reassess
import ./region { PointCount, Quality, RSquared }
import ./results { NotResults, Results }
import ./throttle_cutoff { ThrottleCutoff }

// Every query waits for its turn under the request limit.
claim never uses web.Http except [Connection.send_in_turn]

// Only the code that sends queries changes the ledger, so the claims there cover every change.
claim never uses Ledger.save except [Connection.get, Ledger.take_over]

// Nothing else writes a row, so the claims on `process` cover every one.
claim never uses Results.record except [backfill.process]

// Nothing else adds a line to the kept file either.
claim never uses KeptFile.add except [backfill.process]

// Every command judges by the engineer's criteria, and a backfill is given every run listed for
// their days.
claim before backfill.process(_, _, criteria, _, _) { are_engineers_criteria(criteria) }
claim before plot.save(_, criteria, _) { are_engineers_criteria(criteria) }

claim before reassess.results_for(_, first, last, criteria) {
  are_engineers_criteria(criteria) and any cli.read<Options>(_, _, _, _, _) returned options {
    options.from == first and options.to == last
  }
}

spec fn are_engineers_criteria(criteria: Criteria) -> Bool {
  any cli.read<Options>(_, _, _, _, _) returned options {
    criteria.transient == options.transient
      and criteria.quality.min_points == options.min_points
      and criteria.quality.min_r_squared == options.min_r_squared
      and criteria.blank == options.blank
  }
}

claim before backfill.process(_, listed, _, _, _) {
  last historian.list_runs returned runs and runs == listed
}

claim before historian.list_runs(_, days) {
  any cli.read<Options>(_, _, _, _, _) returned options {
    options.from == days.first and options.to == days.last
  }
}

// Both the limiter and the pause after each query go by the limit that the engineer gave.
claim before RequestLimit.limiter(limit) { is_engineers_limit(limit) }
claim before Connection.new(_, _, limit, _) { is_engineers_limit(limit) }

spec fn is_engineers_limit(limit: RequestLimit) -> Bool {
  any cli.read<Options>(_, _, _, _, _) returned options {
    options.limit == limit.queries and limit.window == (options.window else 1m)
  }
}

// Computes the modified fouling index of each run in a date range, oldest first. With no command,
// it's a backfill, which needs --historian, --from, --to, --out and --limit.
data Options {
  command: Command?,
  historian: cli.Setting?,  // the historian's address
  from: Date?,  // the first day, in UTC
  to: Date?,  // the last day, in UTC
  out: cli.File?,  // the CSV file of results, which a rerun adds to, or plot's SVG file
  limit: QueryCount?,  // the most queries that the historian allows in a window
  window: Window?,  // the length of that window (60s by default)
  keep: cli.File?,  // the file that each fetched run is kept in
  transient: Transient = 60s,  // how much of the start of each run to leave out
  min_points: PointCount = 10,  // the fewest readings in a linear region
  min_r_squared: RSquared = 0.99,  // how well a linear region has to fit its line
  blank: Blank = 0.0,  // the rig's own index in s/L2, at 20 C and 200 kPa, to take off each run's
} where not (from is some(first) and to is some(last) and first > last), "--from is after --to"

type Command =
  | reassess           // print a results file for the runs in --keep, within any --from and --to
  | plot(PlotOptions)  // draw one of the runs in --keep, and save it as --out

data PlotOptions {
  run: cli.AnyText,  // the run's id
}

PlotOptions is cli.Cli { run as "--run ID" }

type Transient = Duration where it >= 0s, "can't be negative"

Options is cli.Cli {
  command as "COMMAND",
  historian as "--historian URL",
  from as "--from DATE",
  to as "--to DATE",
  out as "--out FILE",
  keep as "--keep FILE",
  min_r_squared as "--min-r2 R2",
  blank as "--blank X"
}

// The commands share one set of options, so each says for itself which it needs and which it
// refuses.
fn needed(name: Literal) -> cli.Error { cli.invalid("fouling", "{name} is needed") }

fn refuse_options(command: Literal, options: [(Literal, Bool)]) fails cli.Error {
  for (name, is_given) in options {
    if is_given { fail cli.invalid("fouling", "{command} doesn't take {name}") }
  }
}

fn Options.historian_options(self) -> List<(Literal, Bool)> {
  [
    ("--historian", @historian is not none),
    ("--limit", @limit is not none),
    ("--window", @window is not none),
  ]
}

fn Options.criteria(self) -> Criteria {
  quality = Quality { min_points: @min_points, min_r_squared: @min_r_squared }
  Criteria { transient: @transient, quality, blank: @blank }
}

// Where the historian is, and the token for it.
data Access { site: web.Site, destination: net.Destination, auth: web.Auth? }

fn Access.new(address: system.Setting) -> Access fails error.Error {
  not_a_url = error.other("--historian must be an http or https URL")
  url = settings.parse_url(address) else fail not_a_url
  auth = if settings.has("HISTORIAN_TOKEN") {
    some(web.bearer_from_env("HISTORIAN_TOKEN", url))
  } else {
    none
  }

  site = web.site(url)
  Access { site, destination: site.destination() else fail not_a_url, auth }
}

fn run_backfill(options: Options) {
  claim before backfill.process(_, _, _, _, keep) { (keep is none) == (options.keep is none) }

  address = options.historian else fail needed("--historian")
  first = options.from else fail needed("--from")
  last = options.to else fail needed("--to")
  out = options.out else fail needed("--out")
  queries = options.limit else fail needed("--limit")
  limit = RequestLimit { queries, window: options.window else 1m }
  access = Access(address.setting())

  var output = Results.open(out.path())
  var keep = options.keep.map(file => KeptFile.open(file.path(), results: out.path()))
  state = Ledger.open(ledger.folder_for(access.destination))
  var connection = Connection.new(access.site, access.auth, limit, state)
  with Turns = limit.limiter() {
    listed = historian.list_runs(edit connection, Days { first, last })
    tally = backfill.process(edit connection, listed, options.criteria(), edit output, edit keep)
    Console.print("done: {tally.indexed} indexed, {tally.refused} refused")
  }
}

fn run_reassess(options: Options) {
  claim never uses network
  claim never uses files except [files.read]

  refuse_options("reassess", options.historian_options())
  refuse_options("reassess", [("--out", options.out is not none)])
  keep = options.keep else fail needed("--keep")

  kept = kept_file.read(keep.path())
  io.write_stdout(reassess.results_for(kept, options.from, options.to, options.criteria()))
}

fn run_plot(options: Options, id: Str) {
  // Its only write is the image, and that's been found not to be the kept file.
  claim never uses network
  claim never uses files except [files.read, plot.save]
  claim before plot.save(_, _, image) {
    last kept_file.is_also(checked, other) returned false
      and other == image
      and last kept_file.read(path) returned _
      and path == checked
  }

  refuse_options("plot", options.historian_options())
  refuse_options("plot", [("--from", options.from is not none), ("--to", options.to is not none)])
  keep = options.keep else fail needed("--keep")
  out = options.out else fail needed("--out")
  if not out.text().ends_with(".svg") { fail cli.invalid("fouling", "--out must end in .svg") }
  if kept_file.is_also(keep.path(), out.path()) {
    fail cli.invalid("fouling", "--out is the kept file")
  }

  runs = kept_file.read(keep.path())
  kept = runs.get(id) else fail error.other("--run {id} isn't in the kept file")
  plot.save(kept, options.criteria(), out.path())
}

fn run(options: Options) {
  match options.command {
    none => with Net = ThrottleCutoff(), Http = client.new_pool() { run_backfill(options) }
    some(:reassess) => run_reassess(options)
    some(:plot(chosen)) => run_plot(options, chosen.run.text())
  }
}

fn report(exit_code: u8, message: Str) -> u8 {
  io.report(exit_code, "fouling: {system.unquoted_line(message)}")
}

fn main() -> u8 {
  // The exception is for --help.
  claim if result == 0 {
    cli.read failed _ or any cli.read<Options>(_, _, _, _, _) returned options {
      match options.command {
        none => backfill.process returned _
        some(:reassess) => io.write_stdout returned _
        some(:plot(_)) => plot.save returned _
      }
    }
  }

  options = cli.read<Options>("fouling") catch e { return cli.report(e) }
  run(options) catch failure {
    return match failure {
      cli.Error(e) => cli.report(e)
      error.Error(e) => report(2, e.operator_message())
      Unavailable(e) => report(3, "can't use the historian: {e.reason}")
      InUse(_) => report(3, "another backfill is using this historian")
      LedgerFault(e) => report(4, "can't keep track of the historian's limit: {e.reason}")
      KeptFileFault(e) => report(4, "can't use the kept file: {e.reason}")
      NotSaved(e) => report(4, "can't save the plot: {e.reason}")
      io.Error(e) if e.reason is :busy => report(4, "another backfill is using the results file")
      io.Error(e) => report(4, "can't save results: {e}")
      NotResults(e) => report(4, "--out isn't a results file, or is damaged at line {e.line}")
    }
  }

  0
}
