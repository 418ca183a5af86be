// Handles one connection. A request is one line, and a reply is some lines and then an empty one.
import error
import net
import tasks
import server/config
import server/listener
import ./lab
import ./participant { Timing, Visit }

const max_line_size = 512

// People stop to think, so someone who has signed in may be silent for much longer than a stranger.
const signed_in_idle_timeout = 1h

pub const options: listener.Options = listener.Options {
  idle_timeout: 2m,
  shutdown_timeout: 4s,
  files_per_connection: 0,
  memory_per_connection: 160 << 10,  // A Visit holds its session, and the largest takes 143 KB.

  // This keeps the last quarter of the connections for other machines, even on a private network.
  // Until the server is that full, any number may share an address, as they do through a tunnel.
  max_per_address: 32,
}

const greeting = "Welcome to the corridor study. To start or resume, type: begin CODE"
const farewell = "Goodbye."
const trouble = "Trouble: that may not have been saved. Please reconnect."

pub fn handle_connection(edit connection: listener.Connection, lab_tokens: config.Tokens) {
  // Once a participant has signed in, they're sent their own replies with nothing added.
  claim before send_reply(_, text) {
    not participant.sign_in returned some(_)
      or text == farewell
      or text == trouble
      or (last Visit.opening returned opening and text == opening)
      or (last Visit.respond returned reply and text == reply)
  }

  claim never uses listener.Connection.send except [send_reply]
  claim never uses Net.write except [
    send_reply,
    read_request,
    may_have_input,
    listener.Connection.flush,
  ]

  send_reply(edit connection, greeting)

  // Anything but a valid sign-in closes the connection, since the client may be guessing, or
  // speaking some other protocol.
  request = read_request(edit connection)
  match (request.command[..], request.arguments[..]) {
    ("begin", [code]) => {
      var visit = participant.sign_in(code)
        else return send_reply(edit connection, "Refused: nobody has that code.")
      talk_to_participant(edit connection, edit visit)
    }
    ("lab", [token]) => {
      researcher = lab.sign_in(connection.socket, token, lab_tokens)
        else return send_reply(edit connection, "Refused: that token wasn't accepted.")
      talk_to_researcher(edit connection, researcher)
    }
    else => send_reply(edit connection, "Refused: the first command has to be begin CODE.")
  }
}

fn talk_to_participant(edit connection: listener.Connection, edit visit: Visit) {
  // A question's second is counted from when it has gone out, up to when the answer is read.
  claim before Visit.note_question_sent(_, at) {
    after send_reply(_, _) returned _ { listener.Connection.flush returned _ }
      and after listener.Connection.flush(_) returned _ { last now returned at }
  }

  claim before Visit.respond(_, _, _, timing) {
    last now returned timing.at and last may_have_input returned timing.is_typed_ahead
  }

  connection.idle_timeout = signed_in_idle_timeout
  var reply = visit.opening()
  loop {
    is_typed_ahead = may_have_input(edit connection)
    send_reply(edit connection, reply)
    if visit.has_new_question() {
      connection.flush()  // A reply is held back while there are more lines to answer.
      visit.note_question_sent(now())
    }

    request = read_request(edit connection)
    if request.command == "quit" { return send_reply(edit connection, farewell) }
    timing = Timing { at: now(), is_typed_ahead }
    reply = visit.respond(request.command, request.arguments, timing) catch e {
      return end_with_trouble(edit connection, e)
    }
  }
}

// The claims above name this, since the store reads the clock too.
fn now() -> MonotonicTime { Clock.monotonic() }

fn talk_to_researcher(edit connection: listener.Connection, researcher: lab.Researcher) {
  connection.idle_timeout = signed_in_idle_timeout
  send_reply(edit connection, lab.help)
  loop {
    request = read_request(edit connection)
    if request.command == "quit" { return send_reply(edit connection, farewell) }
    reply = researcher.respond(request.command, request.arguments) catch e {
      return end_with_trouble(edit connection, e)
    }

    send_reply(edit connection, reply)
  }
}

// The connection has to close after this, so that commands that were typed ahead don't run out of
// turn.
fn end_with_trouble(edit connection: listener.Connection, failure: error.Error) {
  Log.line("can't save a change: {failure}")
  send_reply(edit connection, trouble)
}

const never_woken = tasks.Notify.new()

// Doesn't wait. If the connection is ending, that's left for the next read to say, so that the
// client still gets its reply.
fn may_have_input(edit connection: listener.Connection) -> Bool {
  (connection.wait_for_input_or(never_woken, 0s, () => false) is :input) catch _ { true }
}

// The command is in lower case, and is empty if the line was blank.
data Request { command: Text, arguments: List<Text> }

fn read_request(edit connection: listener.Connection) -> Request {
  line = connection.read_line(max_line_size).utf8_lossy()
  var words = line.words().map(word => Text(word))
  command = if words.is_empty() { "" } else { words.remove(0).lower_ascii() }
  Request { command, arguments: words }
}

fn send_reply(edit connection: listener.Connection, reply: Str) {
  claim before listener.Connection.send(_, sent) { sent == "{reply}\n\n".bytes }

  connection.send("{reply}\n\n")
  connection.mark_idle()  // A shutdown doesn't wait for a connection that is between requests.
}

pub fn send_goodbye(socket: net.Conn, reason: listener.EndReason) {
  why = match reason {
    :full => "the server is busy"
    :idle => "nothing was typed for a long time"
    :draining => "the server is stopping"
    :too_long => "that line was too long"
    :stopped(_) | :closed | :aborted => return
  }

  _ = Net.write(socket, "Closing: {why}. Please reconnect.\n\n")
}
