// What a run was given, which is the same under all of its schedules.

import ./chunks { File }
import ./handlers { Handlers }
import ./history { History }
import ./progress { Job }
import ./report { HandlerResult }
import ./retry_rule { RetryRule, Settling, Spacing }
import ./schedule { Pass, Window }

internal data Setup {
  handlers: Handlers,
  past: Frozen<History>,
  spacing: Spacing,
  settling: Settling,
  read_files: later fn(Pass) -> List<File> fails ReadFailure,
  on_result: later fn(HandlerResult),
}

internal fn Setup.rule_for(self, job: Job, window: Window) -> RetryRule {
  RetryRule { job, window, spacing: @spacing, settling: @settling }
}

// `read_files` may fail with any type, so only the text is kept.
internal data ReadFailure { reason: Text }

ReadFailure is Shown {
  fn text(self) -> Text { @reason }
}
