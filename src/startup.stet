// Judges one start of the program by what it prints, and when. Times count from that start.
import ./colors
import ./trials { Ending, Outcome }

// The program has to print `ready`, and then nothing at all for `settle`. That silence has to begin
// within `timeout`, but may end after it.
pub data Criteria { ready: Text, settle: Duration, timeout: Duration }

// The message is in the output as it stands, or once its color and cursor codes are skipped.
pub spec fn says(output: [u8], message: [u8]) -> Bool {
  output.contains(message) or colors.visible(output).contains(message)
}

pub type Startup {
  pub readonly criteria: Criteria,
  is_ready: Bool = false,
  pub readonly last_output_at: Duration = 0s,
  // The end of the output so far, with its codes and without, since the ready message may arrive in
  // pieces.
  recent: List<u8> = [],
  recent_text: List<u8> = [],
  filter: colors.Filter,
  pub readonly heard: ProofOnly<List<u8>> = proof_only([]),
}
  claim @filter.heard == @heard
  claim if @is_ready { says(@heard, @criteria.ready) }

  // The ready message is never missed, however the output is cut up.
  claim if not @is_ready {
    is_awaited(@criteria.ready, @heard, @recent)
      and is_awaited(@criteria.ready, colors.visible(@heard), @recent_text)
  }

// The message hasn't been in `heard`, and `recent` is enough of the end of that to hold its start.
spec fn is_awaited(message: [u8], heard: [u8], recent: [u8]) -> Bool {
  heard.ends_with(recent)
    and if message.size > 0 {
      not heard.contains(message) and recent.size >= min(heard.size, message.size)
    }
}

pub fn Startup.new(criteria: Criteria) -> Startup {
  claim result.criteria == criteria and result.heard.size == 0

  Startup { criteria, filter: colors.Filter() }
}

pub fn Startup.hear(edit self, output: [u8], now: Duration) {
  claim @heard == old @heard + output and @last_output_at == now and @criteria == old @criteria

  @heard = proof_only(@heard + output)
  @last_output_at = now
  text = @filter.pass(output)
  if @is_ready { return }

  @is_ready = look_for(@criteria.ready, output, edit @recent, proof_only(old @heard))
    or look_for(@criteria.ready, text, edit @recent_text, proof_only(colors.visible(old @heard)))
}

// Whether the message has come, now that `piece` has followed `heard`.
fn look_for(message: [u8], piece: [u8], edit recent: List<u8>, heard: ProofOnly<List<u8>>) -> Bool {
  proved require is_awaited(message, heard, recent)
  claim if result {
    (heard + piece).contains(message)
  } else {
    is_awaited(message, heard + piece, recent)
  }

  proof contains_in_longer(heard[..heard.size - recent.size], recent + piece, message)
  proof found_in_recent(heard, recent, piece, message)
  recent.extend(piece)
  is_found = recent.contains(message)
  recent = copy recent.last_items(message.size)
  is_found
}

// When there will be an outcome, if the program prints nothing more.
pub fn Startup.deadline(self) -> Duration {
  if @is_ready { @last_output_at + @criteria.settle } else { @criteria.timeout }
}

// Returns the outcome for a program that's still running, or none if it's too soon to tell.
pub fn Startup.outcome(self, now: Duration) -> Outcome? {
  claim if result is some(:started) {
    says(@heard, @criteria.ready) and now >= @last_output_at + @criteria.settle
  }

  claim if now >= @deadline() { result is not none }

  if @is_ready and @last_output_at > @criteria.timeout { return :never_quiet }
  if now < @deadline() { return none }
  if @is_ready { :started } else { :never_ready }
}

// A program that ends has failed to start, even if its exit code is 0.
pub fn Startup.outcome_after(self, ending: Ending) -> Outcome {
  claim result is not :started

  if @is_ready { :ended_while_settling(ending) } else { :ended_before_ready(ending) }
}

proof fn contains_in_longer(start: [u8], end: [u8], part: [u8]) {
  claim if end.contains(part) { (start + end).contains(part) }
}

proof fn found_in_recent(heard: [u8], recent: [u8], output: [u8], ready: [u8]) {
  require heard.ends_with(recent)
  claim if recent.size >= min(heard.size, ready.size) and (heard + output).contains(ready) {
    heard.contains(ready) or (recent + output).contains(ready)
  }

  if (heard + output).find_bytes(ready) is some(at) {
    if at + ready.size > heard.size and recent.size >= min(heard.size, ready.size) {
      prove appears_at(recent + output, ready, at - (heard.size - recent.size))
    }
  }
}
