// What happened after each pass.

import json { Json }
import ./progress { Failure, Outcome }
import ./schedule { Pass }

// Every pass of the schedule, in the order that they open.
pub data Report { passes: List<PassReport> }

// `handlers` are in the order that they were added. If the pass's files could never be read, so
// that its handlers couldn't run, `read_failure` says why.
pub data PassReport { pass: Pass, handlers: List<HandlerResult>, read_failure: Failure? = none }

// What one handler made of one pass.
pub data HandlerResult {
  pass: Pass,
  name: Text,
  outcome: Outcome,
  attempts: Size,
  last_failure: Failure?,
}

Report is Json
PassReport is Json
HandlerResult is Json

// Puts each satellite's entries together, in the order that their passes open.
internal fn Report.merge(groups: [List<PassReport>]) -> Report {
  claim result.passes.size == groups.sum(group => group.size)
  claim every group in groups {
    every entry in group {
      any kept in result.passes { identical(kept, entry) }
    }
  }

  claim every kept in result.passes {
    any group in groups {
      any entry in group { identical(kept, entry) }
    }
  }

  claim every j in 0..result.passes.size {
    every i in 0..j { result.passes[i].pass.opens <= result.passes[j].pass.opens }
  }

  all = groups.flat_map(group => group)
  proof sum_by_pieces(all, groups, _ => 1)
  in_order = all.sorted_by(entry => entry.pass.opens)
  Report { passes: in_order }
}

// Every handler's result for every pass, as the next run takes them.
pub fn Report.results(self) -> List<HandlerResult> { @passes.flat_map(entry => entry.handlers) }

Report is Shown {
  fn text(self) -> Text { @passes.flat_map(entry => entry.lines()).join("\n") }
}

fn PassReport.lines(self) -> List<Text> {
  var lines: List<Text> = ["{@pass}, {@pass.opens} to {@pass.closes}"]
  if @read_failure is some(failure) { lines.push("  {unread_reason(failure)}") }
  if @handlers.is_empty() { lines.push("  no handlers") }
  for handler in @handlers { lines.push("  {handler}") }
  lines
}

internal fn unread_reason(read: Failure) -> Text { "its files couldn't be read: {read.reason}" }

HandlerResult is Shown {
  fn text(self) -> Text {
    summary = "{@name}: {@outcome} after {@attempts.with_noun("attempt", "attempts")}"
    if @last_failure is some(failure) {
      "{summary} (last failure: {failure.reason})"
    } else {
      summary
    }
  }
}
