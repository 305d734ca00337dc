// Keeps the socket on a thread of its own. Reading and writing large calls and replies takes a lot
// of CPU time, and on the event loop's thread it would stop the running submissions' pipes.
// That thread owns the `Socket`. The event loop has `Callers`, which is what it has heard from
// there.
import cores
import queue { Queue }
import system
import tasks
import ./pool { RequestId }
import ./protocol { Reply }
import ./socket { Event, Socket, are_others_same }

pub type Command = reply(RequestId, Reply) | stop_accepting

// The threads only share these two queues.
pub locked port Commands = Queue<Command> { handle }
pub locked port Events = Queue<List<Event>> { handle }

// The event loop mustn't wait for room, and it has at most one reply for each caller.
pub fn new_commands() -> Queue<Command> { Queue<Command>.new(system.no_limit) }

pub fn new_events() -> Queue<List<Event>> { Queue<List<Event>>.new(1) }

fn commands(take request: queue.Request<Command>) -> queue.Response<Command> {
  Commands.handle(request)
}

fn events(take request: queue.Request<List<Event>>) -> queue.Response<List<Event>> {
  claim Events.handle.calls.size == 1
  claim any Events.handle(passed) returned response {
    identical(passed, request) and identical(response, result)
  }

  Events.handle(request)
}

fn wait_for_commands() -> Bool {
  claim before Commands.handle(request) { request is :peek | :done_waiting(_) }

  queue.wait_for_item(commands)
}

fn wait_for_events() -> Bool {
  claim before Events.handle(request) { request is :peek | :done_waiting(_) }

  queue.wait_for_item(events)
}

// Runs until the task is canceled. Only main's own task can start a thread, and so call this.
pub fn listen(path: Path, max_connections: Size) {
  cores.each(2, core => if core == 1 { attend(path, max_connections) })
  _ = tasks.sleep(forever)
}

// Returns false if the task is canceled first.
pub fn wait_until_listening() -> Bool { wait_for_events() }

// Runs until the last caller has gone, after `stop_accepting`.
fn attend(path: Path, max_connections: Size) {
  var socket = Socket.listen(path, max_connections)
  if not announce_listening() { return }
  while not socket.is_finished() and not tasks.is_canceled() {
    _ = tasks.race(() => socket.wait(), () => wait_for_commands())
    if not pass_on_events(edit socket) { return }
    obey_commands(edit socket)
    socket.accept_backlog()
  }

  announce_finished()
}

// Ends `wait_until_listening`. Returns false if the task is canceled.
fn announce_listening() -> Bool {
  claim before queue.put<List<Event>>(_, heard) { heard.is_empty() }

  queue.put(events, [])
}

fn announce_finished() {
  claim before Events.handle(request) { request is :close }

  queue.close(events)
}

// Returns false if the task is canceled.
fn pass_on_events(edit socket: Socket) -> Bool {
  // Each event goes into the queue once, in order and as it is.
  claim queue.put.calls.size <= 1
  claim if queue.put called {
    any queue.put<List<Event>>(_, passed) returned was_put {
      socket.told == old socket.told + passed and result == was_put
    }
  } else {
    socket.told == old socket.told
  }

  var heard = List<Event>()
  while socket.next() is some(event) { heard.push(event) }
  heard.is_empty() or queue.put(events, heard)
}

fn obey_commands(edit socket: Socket) {
  // Each command that's taken from the queue is obeyed once, in order and as it is.
  claim Commands.handle.calls.size == 1
  claim any Commands.handle(request) returned response {
    request is :pop_many(_)
      and obey.calls.size == if response is :got_many(taken) { taken.size } else { 0 }
  }

  claim before obey(_, command) {
    last Commands.handle returned :got_many(taken) and taken.get(obey.calls.size) == command
  }

  for at, command in take queue.drain(commands) {
    invariant obey.calls.size == at

    obey(edit socket, command)
  }
}

fn obey(edit socket: Socket, command: Command) {
  // A reply goes to its own caller as it is, unless they hung up while it was on its way.
  claim if command is :reply(id, _) {
    Socket.reply.calls.size == Int((old socket).awaiting_reply.has(id))
  } else {
    socket.awaiting_reply == old socket.awaiting_reply
  }

  claim before Socket.reply(_, to, sent) {
    command is :stop_accepting or command == :reply(to, sent)
  }

  match command {
    :reply(id, reply) => if socket.awaiting_reply.has(id) { socket.reply(id, reply) }
    :stop_accepting => socket.stop_accepting()
  }
}

// The callers, as far as the event loop has heard.
pub type Callers {
  pub readonly awaiting_reply: Set<RequestId> = Set(),
  // Whether the last one has gone, after `stop_accepting`.
  pub readonly is_finished: Bool = false,
  heard: Deque<Event> = Deque(),
}
  claim every pub method except [next, reply] { @awaiting_reply == old @awaiting_reply }
  claim every method except [wait, take_events, next] { identical(@heard, old @heard) }

pub fn Callers.new() -> Callers { Callers {} }

// Waits until `next` may have something, or the task is canceled.
pub fn Callers.wait(edit self) {
  // Only `take_events` changes what has been heard.
  claim before Callers.take_events(callers) { identical(callers.heard, old @heard) }
  claim Callers.take_events called or identical(@heard, old @heard)
  claim every Callers.take_events(callers) returned _ { identical(callers.heard, @heard) }

  if @is_finished {
    _ = tasks.sleep(forever)
    return
  }

  _ = wait_for_events()
  @take_events()
}

fn Callers.take_events(edit self) {
  // All that's taken from the queue is kept, behind what was heard before.
  claim Events.handle.calls.size == 1
  claim any Events.handle(request) returned response {
    request is :pop
      and @heard.items() == (old @heard).items() + if response is :ok(taken) { taken } else { [] }
  }

  // Unlike `pop`, this takes the events even if a busy runner has already ended the wait.
  match take queue.try_pop(events) {
    :ok(heard) => {
      spec all = heard
      for at, event in take heard {
        invariant @heard.items() == (old @heard).items() + all[..at]

        @heard.push_back(event)
      }
    }
    :not_yet => {}
    :done => @is_finished = true
  }
}

pub fn Callers.next(edit self) -> Event? {
  claim match result {
    some(:called(id, _)) => not (old @awaiting_reply).has(id)
      and @awaiting_reply.has(id)
      and are_others_same(old @awaiting_reply, @awaiting_reply, id)
    some(:left(id)) => (old @awaiting_reply).has(id)
      and not @awaiting_reply.has(id)
      and are_others_same(old @awaiting_reply, @awaiting_reply, id)
    none => @awaiting_reply == old @awaiting_reply
  }

  // It returns the oldest event as it is, and only passes over hang-ups that no longer matter.
  spec was = (old @heard).items()
  claim if result is some(event) {
    is_rest([event] + @heard.items(), was, old @awaiting_reply)
  } else {
    @heard.is_empty() and is_rest([], was, old @awaiting_reply)
  }

  loop {
    match take try @heard.pop_front() {
      :called(id, call) => {
        if @awaiting_reply.has(id) { panic("a connection makes one call") }
        @awaiting_reply.add(id)
        return :called(id, call)
      }
      // It no longer matters if their reply is already on its way.
      :left(id) => if @awaiting_reply.swap_remove(id) { return :left(id) }
    }
  }
}

// `rest` is the end of `all`, and before it are only hang-ups of callers who await no reply.
spec fn is_rest(rest: [Event], all: [Event], awaiting_reply: Set<RequestId>) -> Bool {
  skipped = all.size - rest.size
  skipped >= 0
    and all[skipped..] == rest
    and every event in all[..skipped] { event is :left(id) and not awaiting_reply.has(id) }
}

pub fn Callers.reply(edit self, id: RequestId, take reply: Reply) {
  proved require @awaiting_reply.has(id)
  claim not @awaiting_reply.has(id) and are_others_same(old @awaiting_reply, @awaiting_reply, id)
  claim before send(command) { command == :reply(id, reply) }
  claim send.calls.size == 1

  _ = @awaiting_reply.swap_remove(id)
  send(:reply(id, reply))
}

// Turns away new callers, and those who haven't finished their call.
pub fn Callers.stop_accepting(self) {
  claim before send(command) { command is :stop_accepting }

  send(:stop_accepting)
}

fn send(take command: Command) {
  claim Commands.handle.calls.size == 1
  claim any Commands.handle(request) returned response {
    request is :put(passed) and passed == command and response is :done
  }

  if not queue.try_put(commands, command) { panic("the queue of commands has no limit") }
}
