// Where one handler stands with one pass.
//
// A handler takes a *turn* under each schedule, which has all of its attempts under that one. A
// turn can outlast its schedule, and the next one's then has to wait for it.

import ./progress { Progress }
import ./report { HandlerResult }
import ./saves { Unsaved }
import ./schedule { Pass }

// `inherited` is what the run took from earlier ones. `issued` has each final result for which it
// has made an Unsaved, oldest first.
internal type HandlerRecord {
  pub readonly name: Text,
  pub readonly progress: Progress,
  pub readonly is_in_turn: Bool = false,
  pub readonly inherited: ProofOnly<Progress>,
  pub readonly issued: ProofOnly<List<Progress>> = proof_only([]),
}
  claim if @is_in_turn { @progress.outcome is :unfinished }

  // The latest result is the one that stands, unless it was an untried expiry that has been undone.
  claim stands_or_is_owed(@issued.last() else @inherited, @progress)

  // Nothing is issued once the handler is done, so none is issued twice.
  claim @issued.is_empty() or may_run_again(@inherited)
  claim every at in 0..@issued.size - 1 { is_untried_expiry(@issued[at]) }
  claim every final in @issued { final.outcome is not :unfinished }

internal type Owed = Progress where it.outcome is :unfinished

internal fn HandlerRecord.new(name: Str, progress: Progress) -> HandlerRecord {
  HandlerRecord { name, progress, inherited: proof_only(progress) }
}

// How far it has got, or none if it can't have a turn.
internal fn HandlerRecord.begin_turn(edit self) -> Owed? {
  if @is_in_turn or @progress.outcome is not :unfinished { return none }

  @is_in_turn = true
  @progress
}

// Returns the result to save, if it's final.
internal fn HandlerRecord.end_turn(edit self, pass: Pass, take progress: Progress) -> Unsaved? {
  proved require @is_in_turn

  @is_in_turn = false
  @progress = progress
  if @progress.outcome is :unfinished { return none }

  @issued = proof_only(@issued + [@progress])
  Unsaved.new(HandlerResult.new(pass, @name, @progress))
}

internal fn HandlerRecord.undo_untried_expiry(edit self) {
  claim self == reconsidered(old self, false)

  if @progress.outcome is :expired and @progress.attempts == 0 { @progress = Progress {} }
}

internal spec fn reconsidered(handler: HandlerRecord, has_next_opened: Bool) -> HandlerRecord {
  if is_untried_expiry(handler.progress) and not has_next_opened {
    HandlerRecord { ..handler, progress: Progress {} }
  } else {
    handler
  }
}

// The handler isn't done.
internal spec fn may_run_again(progress: Progress) -> Bool {
  progress.outcome is :unfinished or is_untried_expiry(progress)
}

spec fn is_untried_expiry(progress: Progress) -> Bool {
  progress.outcome is :expired and progress.attempts == 0
}

spec fn stands_or_is_owed(latest: Progress, progress: Progress) -> Bool {
  progress == latest or (may_run_again(latest) and progress.outcome is :unfinished)
}
