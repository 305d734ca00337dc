test "each record of a loss is cleared by its own event" {
  var history = History.new()
  history.note_loss(0s)
  event = each("nothing", "ready", "edit", "settled")
  match event {
    "ready" => history.note_ready(1s)
    "edit" => history.note_edit(5s)
    "settled" => history.note_settled()
    else => {}
  }

  expect history.has_paused_since_ready == (event != "ready")
  expect history.has_loss_since_edit == (event != "edit")
  expect history.has_loss_since_settled == (event is "nothing" | "edit")
}

test "a runner that becomes ready during a pause, and is lost in it too, begins no other" {
  var history = History.new()
  history.note_loss(0s)
  history.note_ready(300ms)
  history.note_loss(500ms)
  expect not history.has_paused_since_ready and not history.is_paused(1s)
  expect history.has_loss_since_settled
}
