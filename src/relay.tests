// A relay for scenes that can be slow at any step, where the usual one can only be slow at its
// last.
import net
import streams
import tasks
import server/scenarios { kill, start }

// Given a `troubled` address, it answers with `complaint`, or never if that's none.
pub data Manner {
  greeting: Duration = 0s,
  reply: Duration = 0s,
  offers_pipelining: Bool = false,
  troubled: List<Text> = [],
  complaint: Text? = none,
}

pub shared port Relay = Mailroom { behave, manner, keep, received, count_open, open, most_open }

// Each mail is an address and a text.
pub type Mailroom {
  current: Manner = Manner {},
  mails: List<(Text, Text)> = [],
  connections: Int = 0,
  peak: Int = 0,
}

pub fn Mailroom.new() -> Mailroom { Mailroom {} }

pub fn Mailroom.behave(edit self, take manner: Manner) { @current = manner }

pub fn Mailroom.manner(self) -> Manner { @current }

pub fn Mailroom.keep(edit self, address: Str, text: Str) { @mails.push((address, text)) }

// Returns the texts that an address has been mailed, in order.
pub fn Mailroom.received(self, address: Str) -> List<Text> {
  @mails.filter(mail => mail.0 == address).map(mail => copy mail.1)
}

pub fn Mailroom.count_open(edit self, change: Int) {
  @connections += change
  @peak = max(@peak, @connections)
}

pub fn Mailroom.open(self) -> Int { @connections }

pub fn Mailroom.most_open(self) -> Int { @peak }

fn answer(client: net.Conn, delay: Duration, reply: Str) {
  _ = tasks.sleep(delay)
  client.add("{reply}\r\n")
}

fn converse(client: net.Conn) {
  manner = Relay.manner()
  answer(client, manner.greeting, "220 relay")

  var lines = streams.LineReader.new_fail_fast(max_line_bytes: 1000), address = ""
  while client.next_line(edit lines) {
    command = lines.line().utf8_lossy()
    if command.starts_with("RCPT") {
      address = command.trim().trim_prefix("RCPT TO:<").trim_suffix(">")
      if manner.troubled.has(address) {
        if manner.complaint is some(complaint) { answer(client, manner.reply, complaint) }
        continue
      }
    }

    if command.starts_with("EHLO") and manner.offers_pipelining {
      answer(client, manner.reply, "250-relay\r\n250 PIPELINING")
    } else if command.starts_with("DATA") {
      answer(client, manner.reply, "354 go on")
      Relay.keep(address, last_line_of_mail(client, edit lines) else return)
      answer(client, manner.reply, "250 accepted")
    } else {
      answer(client, manner.reply, "250 ok")
    }
  }
}

// Returns none if the mail is never completed.
fn last_line_of_mail(client: net.Conn, edit lines: streams.LineReader) -> Text? {
  var last = ""
  while client.next_line(edit lines) {
    line: Text = lines.line().trim().utf8_lossy()
    if line == "." { return last }
    last = line
  }

  none
}

pub fn start_on_relay() { start(["SMTP=127.0.0.1:2525", "SMTP_TLS=false"]) }

// Restarts the server to mail through this relay, and runs the rest of the scene.
pub fn through_relay(manner: Manner, scene: fn()) {
  listener = net.listen("127.0.0.1", 2525)
  Relay.behave(manner)
  kill()
  start_on_relay()
  tasks.cancel_when(
    () => scene(),
    () => tasks.workers(
      () => listener.next_client(),
      client => {
        Relay.count_open(1)
        converse(client) catch _ {}  // The server may hang up at any point.
        Relay.count_open(-1)
      },
    ),
  )
}
