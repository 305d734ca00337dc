// What a client and the worker say on the socket: one line of JSON each way.
import error
import json { Json }
import net
import streams
import system
import time
import ./pool { Refusal }
import ./processes { Ending }
import ./status { Status }

pub const max_submission_bytes = 64 << 20

// This leaves room for the largest submission in base64.
pub const max_call_bytes = 96 << 20

pub type Call = run(Submission) | status

pub data Submission {
  language: Text,
  contest: Text? = none,
  background: Bool = false,
  input: List<u8>,
}

pub type Reply = ran(Run) | status(Status) | refused(Refused) | bad_call(BadCall)

pub data Run {
  version: Text,
  waited_ms: time.Milliseconds,
  ending: Ending,
  stdout: List<u8>,
  stderr: List<u8>,
}

pub data Refused { reason: Refusal }
pub data BadCall { message: Text }

// Without the mark, a call is still one that an older worker accepts.
pub Submission is Json { omits_defaults = true }

pub Call is Json { tag = :member("type") }
pub Reply is Json { tag = :member("type") }

// Makes a call, and waits for its reply. The connection stays open both ways meanwhile, because the
// worker takes its end to mean that the caller has gone.
pub fn call(socket: Path, message: Call) -> Reply {
  connection = net.connect_at(socket) catch e { fail error.other("no worker is serving: {e}") }
  connection.add(json.encode(message) + "\n")
  var lines = streams.LineReader.new(system.no_limit)
  if not connection.next_line(edit lines) { fail error.other("the worker went away") }
  json.decode<Reply>(lines.line())
}
