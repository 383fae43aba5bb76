// The request limit holds across backfills, which share a state folder for each historian.
import io
import sim
import system
import server/scenarios {
  HostProcess, Peers, becomes_true, main_host, move_clock, peer_address, read_file, read_file_bytes,
  run_command, set_peer, start_command, wait, write_file,
}
import ../main { with_tool }
import ./fake_historian { FakeHistorian, is_within_limit }
import ./four_runs { all_rows, header }
import ./tool { Seconds, command, command_into, ledger_file, march }

with scenarios, Peers = FakeHistorian {}

test "the window is a minute unless the engineer gives one" {
  (option, gap) = each(("", 20s), (" --window 3m", 60s))
  with_tool(() => {
    expect run_command(command(march.replace(" --window 10s", option))).exit_code == 0
    for i in 1..Peers.arrivals.size {
      expect gap < Peers.arrivals[i] - Peers.arrivals[i - 1] < gap + 1s
    }
  })
}

// ## Several backfills

test "a second backfill gives way to one that's using the historian, whatever its path" {
  with_tool(() => {
    first = start_command(command_into("a.csv"))
    wait(6s)
    address = peer_address("historian")
    second = start_command(command_into("b.csv").replace(address, "{address}/v1"))
    expect second.wait_for_exit(100ms) == 3 and Peers.arrivals.size == 1
    expect second.stderr() == "fouling: another backfill is using this historian\n"

    expect first.wait_for_exit(5m) == 0 and read_file("a.csv") == all_rows
    expect run_command(command_into("b.csv")).exit_code == 0 and read_file("b.csv") == all_rows
    expect is_within_limit()
  })
}

// What may happen while backfills run. Each one that starts has a new file.
type Event =
  | start(Spelling)
  | kill
  | pass(Seconds)
  | throttle(Seconds)  // the next query
  | hold_up(Seconds)   // the next query, on its way to the historian
  | set_clock_back(Seconds)

type Events = List<Event> where it.size <= 12

table Spelling | suffix: Str {
  bare         | ""
  slash        | "/"
  path         | "/v1"
  query        | "/?plant=2"
}

test "backfills keep to the limit and to throttling, however they overlap or end" (events: Events) {
  set_time_limit(120s)
  with_tool(() => {
    address = peer_address("historian")
    var running: HostProcess? = none
    for i, event in [Event.start(:bare)] + events {
      match event {
        :start(spelling) => {
          started =
            start_command(command_into("{i}.csv").replace(address, address + spelling.suffix))
          exit_code = started.wait_for_exit(500ms)
          if exit_code is none {
            expect running is none or running?.exit_code() == 0
            running = started
          } else {
            expect exit_code == 3 and running is not none
          }
        }
        :kill => if running.take() is some(process) { process.signal(:kill) }
        :pass(seconds) => wait(seconds * 1s)
        :throttle(seconds) => {
          Peers.retry_after = seconds * 1s
          wait(5s)
        }
        :hold_up(seconds) => {
          set_peer("historian", :slow(seconds * 1s), optional: true)
          wait(5s)
          set_peer("historian", :ok)
        }
        :set_clock_back(seconds) => move_clock(-seconds * 1s)
      }

      if running?.exit_code() == 0 { running = none }
    }

    if running is some(process) { expect process.wait_for_exit(1h) == 0 }
    expect run_command(command()).exit_code == 0 and read_file("out.csv") == all_rows
    expect is_within_limit()
  })
}

test "backfills against different historians run together" {
  other = peer_address("other")
  with_tool(() => {
    first = start_command(command_into("a.csv"))
    second = start_command(command_into("b.csv").replace(peer_address("historian"), other))
    expect first.wait_for_exit(1m) == 0 and second.wait_for_exit(1s) == 0
    expect read_file("a.csv") == all_rows and read_file("b.csv") == all_rows
  })
}

test "a wrong option or results file is reported before a historian that's in use" {
  (right, wrong, exit_code, message) = each(
    ("--limit 3", "--limit 0", 2, "--limit"),
    ("b.csv", "a.csv", 4, "another backfill is using the results file"),
    ("b.csv", "notes.txt", 4, "line 1"),
    ("b.csv", "absent/b.csv", 4, "absent/b.csv"),
  )
  with_tool(() => {
    write_file("notes.txt", "notes\n")
    first = start_command(command_into("a.csv"))
    wait(6s)
    result = run_command(command_into("b.csv").replace(right, wrong))
    expect result.exit_code == exit_code and result.stderr.contains(message)
    expect first.wait_for_exit(5m) == 0
  })
}

// ## A state folder that can't be used

test "nothing is sent if the state folder can't be used" {
  (variable, reason) = each(("XDG_STATE_HOME=/notes.txt", "/notes.txt"), ("HOME=", "HOME"))
  with_tool(() => {
    write_file("/notes.txt", "notes\n")
    result = run_command("{variable} {command()}")
    expect result.stderr.starts_with("fouling: can't keep track of the historian's limit: ")
    expect result.exit_code == 4 and result.stderr.contains(reason) and Peers.arrivals.is_empty()
  })
}

test "whenever the ledger stops working, the backfill exits with 4 and sends nothing more" {
  count = each(1..=7)  // The fifth query checks on a missing run.
  with_tool(() => {
    backfill = start_command(command())
    expect becomes_true(1m, () => Peers.arrivals.size == count)
    wait(1s)
    main_host().edit_disk(disk => disk.denied.push(ledger_file()))
    expect backfill.wait_for_exit(5s) == 4 and Peers.arrivals.size == count
    expect backfill.stderr().contains("can't keep track of the historian's limit")
  })
}

test "a backfill whose state folder is deleted gives way to one that makes it again" {
  with_tool(() => {
    first = start_command(command_into("a.csv"))
    wait(6s)
    main_host().run_function(() => {
      io.remove_tree("/home/ann/.local/state/fouling") catch _ { panic("the disk works") }
    })

    expect run_command(command()).exit_code == 0 and read_file("out.csv") == all_rows
    expect first.exit_code() == 4 and read_file("a.csv") == header and is_within_limit()
  })
}

type QueriesSent = Int where 0 <= it <= 7
type Levels = Int where 1 <= it <= 4
type Loss = deleted | moved | swapped_for_a_copy

// Takes away a folder that's this many levels above the ledger's file.
fn lose_state(loss: Loss, levels: Levels) {
  names = ledger_file().split('/').map(name => copy name)
  folder = system.any_path(names[..names.size - levels].join("/"))
  contents = read_file_bytes(ledger_file())
  main_host().run_function(() => {
    {
      if loss is :deleted { io.remove_tree(folder) } else { io.rename(folder, "/home/ann/trash") }
    } catch _ {
      panic("the disk works")
    }
  })

  if loss is :swapped_for_a_copy { write_file(ledger_file(), contents else []) }
}

test "however its state folder is lost, a backfill sends nothing more, and the limit holds" (
  sent: QueriesSent,
  loss: Loss,
  levels: Levels,
  is_followed: Bool,
) {
  set_time_limit(120s)
  with_tool(() => {
    started = Clock.monotonic()
    first = start_command(command_into("a.csv"))
    expect becomes_true(1m, () => Peers.arrivals.size == sent)
    between_queries = (Peers.arrivals.last() else started) + 200ms + Sim.below(2800) * 1ms
    wait(max(between_queries - Clock.monotonic(), 0s))
    lose_state(loss, levels)
    second = if is_followed { some(start_command(command())) } else { none }

    expect first.wait_for_exit(5s) == 4 and Peers.arrivals.size == sent
    expect first.stderr().starts_with("fouling: can't keep track of the historian's limit: ")
    if second is some(process) {
      expect process.wait_for_exit(5m) == 0 and read_file("out.csv") == all_rows
    }

    expect is_within_limit()
  })
}
