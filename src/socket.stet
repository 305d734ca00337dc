// The worker's socket and its connections, which only the socket's own thread uses. Each connection
// makes one call, and gets one reply.
import conns { Conns }
import json
import net
import streams { LineReader }
import tasks
import ./pool { RequestId }
import ./protocol { BadCall, Call, Refused, Reply }

// `left` comes for a caller who hangs up after their call and before its reply.
pub type Event = called(RequestId, Call) | left(RequestId)

pub type Socket {
  listener: net.Conn,
  connections: Conns<RequestId>,
  max_connections: Size,
  calling: Map<RequestId, LineReader> = Map(),
  pub readonly awaiting_reply: Set<RequestId> = Set(),
  pub readonly told: ProofOnly<List<Event>> = proof_only([]),  // all that `next` has returned
  open_count: Size = 0,
  last_id: RequestId = 0,
  is_accepting: Bool = true,
}
  // An id is never reused, and a connection that has made its call can't make another.
  claim every id, _ in @calling { id <= @last_id and not @awaiting_reply.has(id) }
  claim every id in @awaiting_reply { id <= @last_id }

  claim every pub method except [next, reply] { @awaiting_reply == old @awaiting_reply }

pub spec fn are_others_same(was: Set<RequestId>, now: Set<RequestId>, id: RequestId) -> Bool {
  every other: RequestId { other == id or now.has(other) == was.has(other) }
}

pub fn Socket.listen(path: Path, max_connections: Size) -> Socket {
  claim if succeeds { result.awaiting_reply.is_empty() }

  // A reply is sent in one piece, which needs no room in the queue. A caller may wait a long time
  // for it, so there's no limit on silence.
  limits = conns.Limits {
    max_unsent_bytes: 0,
    max_connections,
    idle_timeout: forever,
    write_timeout: 30s,
  }

  Socket {
    listener: net.listen_at(path),
    connections: Conns<RequestId>.new(limits),
    max_connections,
  }
}

// Waits until `next` may have something, or the task is canceled.
pub fn Socket.wait(edit self) {
  if @is_accepting { @connections.wait_and_accept([@listener.id()]) } else { @connections.wait() }
}

// `wait` takes about one new caller each time. In a rush, the rest would stand in the system's
// backlog, where their waits would be missing from the report and their demand from the forecast.
pub fn Socket.accept_backlog(edit self) {
  while @is_accepting and @open_count < @max_connections {
    :ok(connection) = tasks.limit_waits(100us, () => Net.accept(@listener)) else return
    @add(connection)
  }
}

fn Socket.add(edit self, take connection: net.Conn) {
  @last_id += 1
  if not @connections.add(@last_id, connection) {
    panic("a caller is only accepted if there's room")
  }

  @open_count += 1
  @calling[@last_id] = LineReader.new_fail_fast(protocol.max_call_bytes)
  if not @is_accepting { @turn_away(@last_id) }  // It came in the same wait as the signal.
}

fn Socket.turn_away(edit self, id: RequestId) {
  proved require @calling.has(id)

  @reply(id, :refused(Refused { reason: :shutting_down }))
}

// Returns true if the caller was waiting for a reply.
fn Socket.forget(edit self, id: RequestId) -> Bool {
  _ = @calling.swap_remove(id)
  @awaiting_reply.swap_remove(id)
}

pub fn Socket.next(edit self) -> Event? {
  claim match result {
    some(:called(id, _)) => not (old @awaiting_reply).has(id)
      and @awaiting_reply.has(id)
      and are_others_same(old @awaiting_reply, @awaiting_reply, id)
    some(:left(id)) => (old @awaiting_reply).has(id)
      and not @awaiting_reply.has(id)
      and are_others_same(old @awaiting_reply, @awaiting_reply, id)
    none => @awaiting_reply == old @awaiting_reply
  }

  claim @told == if result is some(event) { old @told + [event] } else { old @told }
  claim Socket.find_event.calls.size == 1
    and last Socket.find_event returned found
    and found == result

  event = try @find_event()
  @told = proof_only(@told + [event])
  event
}

fn Socket.find_event(edit self) -> Event? {
  // A call is under the id of the connection that it was read from.
  claim if result is some(:called(id, call)) {
    last Socket.read_call(_, from, _) returned some(read) and from == id and read == call
  }

  loop {
    invariant @awaiting_reply == old @awaiting_reply

    match take try @connections.next() {
      :accepted(connection, _) => @add(connection)
      :data(id, bytes) => if @read_call(id, bytes) is some(call) { return :called(id, call) }
      :read_closed(id) => {
        @connections.close(id)
        if @forget(id) { return :left(id) }
      }
      :closed(id, _) => {
        @open_count -= 1
        if @forget(id) { return :left(id) }
      }
      :writable(_) => {}
    }
  }
}

// Returns the call once all of it has come, so that a cut-off submission is never run.
fn Socket.read_call(edit self, id: RequestId, take bytes: List<u8>) -> Call? {
  edit lines = try @calling.get(id)
  call = {
    if not lines.next_from_buffer(edit bytes, false) { return none }
    json.decode_strict<Call>(lines.line())
  } catch e {
    @reply(id, :bad_call(BadCall { message: "{e}" }))
    return none
  }

  _ = @calling.swap_remove(id)
  @awaiting_reply.add(id)
  call
}

pub fn Socket.reply(edit self, id: RequestId, reply: Reply) {
  proved require @calling.has(id) or @awaiting_reply.has(id)
  claim not @awaiting_reply.has(id) and are_others_same(old @awaiting_reply, @awaiting_reply, id)
  claim every other: RequestId {
    @calling.has(other) == ((old @calling).has(other) and other != id)
  }

  claim before Conns<RequestId>.send(_, to, line) { to == id and line == json.encode(reply) + "\n" }
  claim Conns.send.calls.size == 1

  _ = @forget(id)
  _ = @connections.send(id, json.encode(reply) + "\n")  // It's only refused if the caller has gone.
  @connections.close(id)
}

// Turns away new callers, and those who haven't finished their call.
pub fn Socket.stop_accepting(edit self) {
  if not @is_accepting { return }
  @is_accepting = false
  Net.close(@listener)
  callers = @calling.keys()
  for at, id in callers {
    invariant every later in at..callers.size { @calling.has(callers[later]) }
    invariant @awaiting_reply == old @awaiting_reply

    @turn_away(id)
  }
}

pub fn Socket.is_finished(self) -> Bool { not @is_accepting and @connections.is_empty() }
