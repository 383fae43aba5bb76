import system { FakeDisk, FakeEnv }

with Fs, Disk, FileInfo, FileControl = FakeDisk.new()
with Env = FakeEnv { vars: Map.of_pairs([("HOME", "/home/ann")]) }

fn folder(address: Url) -> Text {
  folder_for(net.destination(address) else panic("that's an address")).display()
}

test "addresses with the same host and port share a folder, and no others do" {
  expect folder("http://plant.test") == "/home/ann/.local/state/fouling/plant.test/80"
  expect folder("http://PLANT.test:80/v1?key=k") == folder("http://plant.test")
  expect folder("http://plant.test:443") == folder("https://plant.test")
  expect folder("http://[::1]") == folder("http://[0:0::1]")

  expect folder("https://plant.test") != folder("http://plant.test")
  expect folder("http://other.test") != folder("http://plant.test")
  expect folder("http://[::2]") != folder("http://[::1]")
}

test "XDG_STATE_HOME is used unless it's empty or relative" {
  usual = "/home/ann/.local/state"
  (value, state) = each(("/state", "/state"), ("", usual), ("state", usual))
  Env.vars["XDG_STATE_HOME"] = value
  expect folder("http://plant.test") == "{state}/fouling/plant.test/80"
}

const throttling = Debt { cause: :throttled, length: 20s }

fn next_backfills_debt() -> Debt? { Ledger.open("state").take_over() }

test "a debt runs down with the clock, and never grows" {
  entry = Entry { debt: throttling, saved_at: Moment.epoch() }
  (passed, left) = each((0s, 20s), (15s, 5s), (20s, 0s), (9000h, 0s), (-1s, 20s), (-9000h, 20s))
  expect (entry.debt_at(Moment.epoch() + passed)?.length else 0s) == left
}

test "nothing is owed to a new historian, or once a debt is cleared" {
  expect next_backfills_debt() is none
  Ledger.open("state").save(throttling)
  expect next_backfills_debt()?.cause == :throttled
  Ledger.open("state").save(none)
  expect next_backfills_debt() is none
}

test "a ledger whose folder is gone can't change what the next one is owed" {
  lost = Ledger.open("state")
  if each(true, false) { io.remove_tree("state") } else { io.rename("state", "trash") }
  Ledger.open("state").save(throttling)
  expect lost.save(none) fails LedgerFault { .. }
  expect next_backfills_debt()?.cause == :throttled
}

test "a debt survives a power cut" {
  Ledger.open("state").save(throttling)
  Disk.restart(each(0..4))
  expect next_backfills_debt()?.cause == :throttled
}

test "a file that's cut short or changed anywhere counts as a query just left unanswered" {
  Ledger.open("state").save(each(none, some(throttling)))
  var contents = io.read("state/owed")
  at = each(0..contents.size)
  if each(true, false) { contents.truncate(at) } else { contents[at] ^= 1 }
  io.save("state/owed", contents)
  expect next_backfills_debt() == Debt { cause: :damaged, length: 60s }
}
