// A submission on its way to its runner, and the only code that writes to a runner's input or ends
// it.
import children { Children }
import ./fleet { Lease, RunnerId }

// A submission is sent a pipeful at a time, since copying it all would hold up the other runners.
pub const piece_bytes = 64 << 10

// Making one uses up the runner's only lease, and it can't be copied, so a runner never has two.
pub unique type Input {
  pub readonly runner: RunnerId,
  pub readonly bytes: List<u8>,
  pub readonly sent: Size = 0,
  queued: ProofOnly<List<u8>> = proof_only([]),  // all that the runner's input has accepted
}
  // The runner is sent its submission in order, with nothing skipped or repeated.
  claim @sent <= @bytes.size and @queued == @bytes[..@sent]
  claim every method { @runner == old @runner and @bytes == old @bytes }

pub fn Input.new(take lease: Lease, take bytes: List<u8>) -> Input {
  claim result.runner == lease.id and result.bytes == bytes and result.queued.is_empty()

  Input { runner: lease.id, bytes }
}

pub fn Input.is_all_sent(self) -> Bool { @sent == @bytes.size }

// Returns true if there's more to send now.
pub fn Input.send_piece(edit self, edit all: Children<RunnerId>) -> Bool {
  claim Children.send.calls.size == 1
  claim any Children<RunnerId>.send(_, to, piece) returned outcome {
    to == @runner
      and piece.is_prefix_of(@bytes[old @sent..])
      and @queued == if outcome is :queued { old @queued + piece } else { old @queued }
  }

  // The input is ended after the last byte, and not before.
  claim before Children<RunnerId>.close(_, closed) {
    closed == old @runner
      and last Children<RunnerId>.send(_, _, piece) returned :queued
      and old @queued + piece == old @bytes
  }

  claim after Children<RunnerId>.send(_, _, _) returned :queued { result or Children.close called }

  // If the runner has closed its input, its exit or its timeout will tell the caller.
  piece = @bytes[@sent..].first_items(piece_bytes)
  if all.send(@runner, piece) is not :queued { return false }
  @queued = proof_only(@queued + piece)
  @sent += piece.size
  if @is_all_sent() { all.close(@runner) }
  not @is_all_sent()
}
