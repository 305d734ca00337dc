// Which reason the report gives for a wait. A request gets one as it arrives, and what happens
// during its wait may replace it.
part of pool

// Why a student had to wait.
pub table Reason | explanation: Str {
  not_expected   | "no recent demand, so no runner was kept warm"
  warming_up     | "the language's first runners were still starting"
  setup_changed  | "the language's runners were being replaced"
  burst          | "more requests than forecast"
  memory         | "no room in the memory budget"
  start_failed   | "runners were failing to start, or dying unused"
  open_files     | "no room in the limit on open files"
  background     | "background work waits its turn"
}

table reason_for(shortage: Shortage) -> Reason {
  :memory     => :memory
  :open_files => :open_files
}

// This has to be asked before the request counts as demand.
fn Pool.why_none_ready(self, setup: Setup, now: Now) -> Reason {
  if not @is_wanted(setup, now) { return :not_expected }
  if @histories.get(setup) is some(history) and history.has_warmed_up {
    return history.held_back_by.map(reason_for) else :burst
  }

  if @earlier_startup(setup.language) is none { :warming_up } else { :setup_changed }
}

// What happens during a wait explains it better than how things stood at its start.
fn Pool.note_delays(edit self, proposal: Plan, waiting: [Setup], now: Now) {
  claim identical(@fleet, old @fleet) and @queue.size == old @queue.size
  claim every at, request in @queue {
    request == Request { ..(old @queue)[at], reason: request.reason }
  }

  claim every id: RequestId { times_queued(@queue, id) == times_queued(old @queue, id) }

  for setup, shortage in proposal.held_back {
    @histories.get_or_insert(setup, History.new()).note_held_back(shortage)
  }

  // Once a failed start or memory has held a student up, the open files aren't the reason.
  for (place, shortage) in proposal.delayed {
    edit request = @queue[place]
    has_waited_for_memory = request.reason is :memory and request.arrived < now.uptime
    if request.reason is not :start_failed and not has_waited_for_memory {
      request.reason = reason_for(shortage)
    }
  }

  for place, setup in waiting {
    if @histories.get(setup)?.has_loss_since_settled == true {
      @queue[place].reason = :start_failed
    }
  }
}

// Once a setup needs no more starts, its troubles mustn't be blamed for a later wait.
fn Pool.note_settled_setups(edit self, proposal: Plan, now: Now) {
  for setup in @histories.keys() {
    is_trying = proposal.starts.has(setup)
      or proposal.held_back.has(setup)
      or @histories[setup].is_paused(now.uptime)
      or @fleet.runners.any((_, runner) => runner.phase is :starting and runner.setup == setup)
    if not is_trying { @histories[setup].note_settled() }
  }
}
