// A step for Undo and Redo, and when it can be taken though another tab has been at work.
import ./changes { Change, apply, piece_changed }
import ./keys { Shift }
import ./work { Work, work_of }

// The one copy of what was cleared, on either side of a step.
pub data Copies { before: Work?, after: Work? }

// `changed` is the piece to open when the step is undone or redone. Only starting over and bringing
// back have `copies`.
pub data Step { before: Work, after: Work, changed: Int? = none, copies: Copies? = none }

pub fn changing(before: Work, change: Change) -> Step {
  var service = copy before.service
  apply(edit service, change)
  Step { before, after: work_of(service, before.picks), changed: piece_changed(change, service) }
}

// With none, the piece follows the suggestion.
pub fn picking(before: Work, piece_id: Int, shift: Shift?) -> Step {
  var after = copy before
  after.picks.set(piece_id, shift)
  Step { before, after, changed: piece_id }
}

// Starts over, or brings back the copy.
pub fn replacing(before: Work, after: Work, kept_copy: Work?) -> Step {
  claim identical(result.before, before) and identical(result.after, after)
  claim result.copies is some(copies) and copies.before == kept_copy

  // Work of hers is never cleared without a copy, and nothing else takes the copy's place.
  claim result.copies is some(copies)
    and copies.after == (if before.is_untouched() { kept_copy } else { some(before) })

  copies = Copies {
    before: kept_copy,
    after: if before.is_untouched() { kept_copy } else { before },
  }

  Step { before, after, copies }
}

// Undo takes a step in reverse.
pub fn Step.reversed(self) -> Step {
  claim identical(result.before, @after) and identical(result.after, @before)
  claim result.replaces_all() == @replaces_all()
  claim if @copies is some(was) {
    result.copies == Copies { before: was.after, after: was.before }
  }

  copies = @copies.map(it => Copies { before: it.after, after: it.before })
  Step { ..self, before: @after, after: @before, copies }
}

// Such a step keeps no piece, even if the ids on either side match.
pub fn Step.replaces_all(self) -> Bool { @copies is not none }

pub fn Step.is_empty(self) -> Bool { @before == @after }

// The step leaves this piece in the service, and its pick alone.
fn Step.spares(self, id: Int) -> Bool {
  not @replaces_all()
    and @after.service.piece(id) is not none
    and @after.picks.of(id) == @before.picks.of(id)
}

pub fn Step.can_start_from(self, present: Work, kept_copy: Work?) -> Bool {
  if @copies is some(copies) and copies.before != kept_copy { return false }
  present.service == @before.service and present.service.pieces.all(piece => {
    @spares(piece.id) or present.picks.of(piece.id) == @before.picks.of(piece.id)
  })
}

// What the step makes of `present`, or none if it would erase another tab's work.
pub fn Step.taken_from(self, present: Work, kept_copy: Work?) -> Work? {
  // If no other tab has done anything, it can be taken.
  spec has_same_copy = if @copies is some(copies) { copies.before == kept_copy } else { true }
  claim if present == @before and has_same_copy { result is not none }

  // It never replaces a copy that another tab has made, nor counts on one that has gone.
  claim has_same_copy or result is none

  // It never replaces a service that another tab has changed.
  claim if result is some(taken) {
    present.service == @before.service and identical(taken.service, @after.service)
  }

  // A pick that another tab has made since is never erased, nor is its piece.
  claim if result is some(taken) {
    every piece in present.service.pieces {
      present.picks.of(piece.id) == @before.picks.of(piece.id)
        or (not @replaces_all()
          and taken.service.piece(piece.id) is not none
          and taken.picks.of(piece.id) == present.picks.of(piece.id))
    }
  }

  // Every other pick is as the step leaves it.
  claim if result is some(taken) {
    every id: Int {
      present.picks.of(id) != @before.picks.of(id) or taken.picks.of(id) == @after.picks.of(id)
    }
  }

  if not @can_start_from(present, kept_copy) { return none }
  var taken = copy @after
  for piece in present.service.pieces {
    if @spares(piece.id) { taken.picks.set(piece.id, present.picks.of(piece.id)) }
  }

  taken
}
