import system { FakeDisk, FakeEnv }

with Fs, Disk, FileInfo, FileControl = FakeDisk.new()
with Env = FakeEnv { vars: Map.of_pairs([("HOME", "/home/ann")]) }

fn folder(address: Url) -> Text {
  folder_for(net.destination(address) else panic("that's an address")).display()
}

test "addresses with the same host and port share a folder, and no others do" {
  expect folder("http://plant.test") == "/home/ann/.local/state/fouling/plant.test/80"
  expect folder("http://PLANT.test:80/v1?key=k") == folder("http://plant.test")
  expect folder("http://plant.test:443") == folder("https://plant.test")
  expect folder("http://[::1]") == folder("http://[0:0::1]")

  expect folder("https://plant.test") != folder("http://plant.test")
  expect folder("http://other.test") != folder("http://plant.test")
  expect folder("http://[::2]") != folder("http://[::1]")
}

test "XDG_STATE_HOME is used unless it's empty or relative" {
  usual = "/home/ann/.local/state"
  (value, state) = each(("/state", "/state"), ("", usual), ("state", usual))
  Env.vars["XDG_STATE_HOME"] = value
  expect folder("http://plant.test") == "{state}/fouling/plant.test/80"
}
