// What happened after each pass.

import json { Json }
import ./progress { Failure, Outcome, Progress }
import ./schedule { Pass }

// Every pass that the last schedule listed or kept, with its latest times, in the order that they
// open.
pub data Report { passes: List<PassReport> }

// `handlers` are in the order that they were added. `read_failure` is the last failed read, if the
// run ended without the files that they needed. That may be a second read, made after some of them
// had run. It's none if every handler returned anyway.
pub data PassReport { pass: Pass, handlers: List<HandlerResult>, read_failure: Failure? = none }

// What one handler made of one pass.
pub data HandlerResult {
  pass: Pass,
  name: Text,
  outcome: Outcome,
  attempts: Size,
  last_failure: Failure?,
}

Report is Json
PassReport is Json
HandlerResult is Json

internal fn HandlerResult.new(pass: Pass, name: Str, so_far: Progress) -> HandlerResult {
  Progress { outcome, attempts, last_failure } = so_far
  HandlerResult { pass, name, outcome, attempts, last_failure }
}

internal fn HandlerResult.progress(self) -> Progress {
  Progress { outcome: @outcome, attempts: @attempts, last_failure: @last_failure }
}

// Every handler's result for every pass, as the next run takes them.
pub fn Report.results(self) -> List<HandlerResult> { @passes.flat_map(entry => entry.handlers) }

Report is Shown {
  fn text(self) -> Text { @passes.flat_map(entry => entry.lines()).join("\n") }
}

fn PassReport.lines(self) -> List<Text> {
  var lines: List<Text> = ["{@pass}, {@pass.opens} to {@pass.closes}"]
  if @read_failure is some(failure) { lines.push("  {unread_reason(failure)}") }
  if @handlers.is_empty() { lines.push("  no handlers") }
  for handler in @handlers { lines.push("  {handler}") }
  lines
}

internal fn unread_reason(read: Failure) -> Text { "its files couldn't be read: {read.reason}" }

HandlerResult is Shown {
  fn text(self) -> Text {
    summary = "{@name}: {@outcome} after {@attempts.with_noun("attempt", "attempts")}"
    if @last_failure is some(failure) {
      "{summary} (last failure: {failure.reason})"
    } else {
      summary
    }
  }
}
