// Ends a throttling reply at its headers. The HTTP client hands those over only once the body has
// ended or timed out, and a backfill that was killed meanwhile wouldn't have saved the wait.
import net { Conn }

// Whether a reply with this status may ask for a wait. Its body is never used.
pub fn may_throttle(status: Int) -> Bool { status is 408 | 429 | 500..=599 }

// Goes between the HTTP client and the network. Each query has a connection of its own, and they're
// sent one at a time, so this only follows the latest.
pub type ThrottleCutoff { reply: Reply = :in_head([]) }

pub fn ThrottleCutoff.new() -> ThrottleCutoff { ThrottleCutoff {} }

// `in_head` holds what has come of the status line and the headers.
type Reply = in_head(List<u8>) | throttling | other

pub ThrottleCutoff is Net {
  fn connect(edit self, host: net.Host, port: net.Port) -> Net.connect {
    @reply = :in_head([])
    Net.connect(host, port)
  }

  fn read(edit self, c: Conn, edit into: List<u8>, max_bytes: Int) -> Net.read {
    if @reply is :throttling { return :closed }
    start = into.size
    outcome = Net.read(c, edit into, max_bytes)
    @reply.add(into[start..])
    outcome
  }

  forward listen,
    listen_as,
    accept,
    connect_public,
    read_some,
    peek,
    write,
    write_pieces,
    write_counted,
    write_some,
    wait_for_any,
    wait_for_close,
    bytes_written,
    unacked_bytes,
    peer_key,
    cancel_on_close,
    shutdown,
    cancel_holder,
    close,
    reset_on_close,
    is_open,
    keep_open,
    attach_to_task
}

fn Reply.add(edit self, bytes: [u8]) {
  for byte in bytes {
    :in_head(head) = edit self else return
    if byte != '\r' { head.push(byte) }
    if head.ends_with("\n\n") {
      self = match head.words().get(1)?.to_int() {
        some(100..=199) => :in_head([])  // The real reply is still to come.
        some(status) if may_throttle(status) => :throttling
        else => :other
      }
    }
  }
}
