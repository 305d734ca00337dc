// Keeps the socket on a thread of its own. Reading and writing large calls and replies takes a lot
// of CPU time, and on the event loop's thread it would stop the running submissions' pipes.
import cores
import queue { Queue }
import system
import tasks
import ./clients { Clients, Event, are_others_same }
import ./pool { RequestId }
import ./protocol { Reply }

pub type Command = reply(RequestId, Reply) | stop_accepting

// The threads only share these two queues.
pub locked port Commands = Queue<Command> { handle }
pub locked port Events = Queue<List<Event>> { handle }

// The event loop mustn't wait for room, and it has at most one reply for each caller.
pub fn new_commands() -> Queue<Command> { Queue<Command>.new(system.no_limit) }

pub fn new_events() -> Queue<List<Event>> { Queue<List<Event>>.new(1) }

fn commands(take request: queue.Request<Command>) -> queue.Response<Command> {
  Commands.handle(request)
}

fn events(take request: queue.Request<List<Event>>) -> queue.Response<List<Event>> {
  Events.handle(request)
}

// Runs until the task is canceled. Only main's own task can start a thread, and so call this.
pub fn listen(socket: Path, max_connections: Size) {
  cores.each(2, core => if core == 1 { attend(socket, max_connections) })
  _ = tasks.sleep(forever)
}

// Returns false if the task is canceled first.
pub fn wait_until_listening() -> Bool { queue.wait_for_item(events) }

// Runs until the last caller has gone, after `stop_accepting`.
fn attend(socket: Path, max_connections: Size) {
  var clients = Clients.listen(socket, max_connections)
  if not queue.put(events, []) { return }  // This ends `wait_until_listening`.
  while not clients.is_finished() and not tasks.is_canceled() {
    _ = tasks.race(() => clients.wait(), () => queue.wait_for_item(commands))
    var heard = List<Event>()
    while clients.next() is some(event) { heard.push(event) }
    if not heard.is_empty() and not queue.put(events, heard) { return }
    for command in take queue.drain(commands) { obey(edit clients, command) }
    clients.accept_backlog()
  }

  queue.close(events)
}

fn obey(edit clients: Clients, command: Command) {
  // A reply goes to its own caller as it is, unless they hung up while it was on its way.
  claim if command is :reply(id, _) {
    Clients.reply.calls.size == Int((old clients).awaiting_reply.has(id))
  }

  claim before Clients.reply(_, to, sent) {
    command is :stop_accepting or command == :reply(to, sent)
  }

  match command {
    :reply(id, reply) => if clients.awaiting_reply.has(id) { clients.reply(id, reply) }
    :stop_accepting => clients.stop_accepting()
  }
}

// The callers, as far as the event loop has heard.
pub type Callers {
  pub readonly awaiting_reply: Set<RequestId> = Set(),
  // Whether the last one has gone, after `stop_accepting`.
  pub readonly is_finished: Bool = false,
  heard: Deque<Event> = Deque(),
}
  claim every pub method except [next, reply] { @awaiting_reply == old @awaiting_reply }

pub fn Callers.new() -> Callers { Callers {} }

// Waits until `next` may have something, or the task is canceled.
pub fn Callers.wait(edit self) {
  if @is_finished {
    _ = tasks.sleep(forever)
    return
  }

  _ = queue.wait_for_item(events)

  // Unlike `pop`, this takes the events even if a busy runner has already ended the wait.
  match take queue.try_pop(events) {
    :ok(heard) => for event in take heard { @heard.push_back(event) }
    :not_yet => {}
    :done => @is_finished = true
  }
}

pub fn Callers.next(edit self) -> Event? {
  claim match result {
    some(:called(id, _)) => not (old @awaiting_reply).has(id)
      and @awaiting_reply.has(id)
      and are_others_same(old @awaiting_reply, @awaiting_reply, id)
    some(:left(id)) => (old @awaiting_reply).has(id)
      and not @awaiting_reply.has(id)
      and are_others_same(old @awaiting_reply, @awaiting_reply, id)
    none => @awaiting_reply == old @awaiting_reply
  }

  loop {
    match take try @heard.pop_front() {
      :called(id, call) => {
        if @awaiting_reply.has(id) { panic("a connection makes one call") }
        @awaiting_reply.add(id)
        return :called(id, call)
      }
      // It no longer matters if their reply is already on its way.
      :left(id) => if @awaiting_reply.swap_remove(id) { return :left(id) }
    }
  }
}

pub fn Callers.reply(edit self, id: RequestId, take reply: Reply) {
  proved require @awaiting_reply.has(id)
  claim not @awaiting_reply.has(id) and are_others_same(old @awaiting_reply, @awaiting_reply, id)
  claim before send(command) { command == :reply(id, reply) }
  claim send.calls.size == 1

  _ = @awaiting_reply.swap_remove(id)
  send(:reply(id, reply))
}

// Turns away new callers, and those who haven't finished their call.
pub fn Callers.stop_accepting(self) { send(:stop_accepting) }

fn send(take command: Command) {
  if not queue.try_put(commands, command) { panic("the queue of commands has no limit") }
}
