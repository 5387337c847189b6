// A step for Undo and Redo, and when it can be taken though another tab has been at work.
import ./work { Work }

// `changed` is the piece to open when the step is undone or redone. A step that `replaces_all`
// keeps no piece, even if the ids on either side match.
pub data Step { before: Work, after: Work, changed: Int? = none, replaces_all: Bool = false }

// Undo takes a step in reverse.
pub fn Step.reversed(self) -> Step { Step { ..self, before: @after, after: @before } }

pub fn Step.is_empty(self) -> Bool { @before == @after }

// The step leaves this piece in the service, and its pick alone.
fn Step.spares(self, id: Int) -> Bool {
  not @replaces_all
    and @after.service.piece(id) is not none
    and @after.picks.of(id) == @before.picks.of(id)
}

pub fn Step.can_start_from(self, present: Work) -> Bool {
  present.service == @before.service and present.service.pieces.all(piece => {
    @spares(piece.id) or present.picks.of(piece.id) == @before.picks.of(piece.id)
  })
}

// What the step makes of `present`, or none if it would erase another tab's work.
pub fn Step.taken_from(self, present: Work) -> Work? {
  // If no other tab has done anything, it can be taken.
  claim if present == @before { result is not none }

  // It never replaces a service that another tab has changed.
  claim if result is some(taken) {
    present.service == @before.service and identical(taken.service, @after.service)
  }

  // A pick that another tab has made since is never erased, nor is its piece.
  claim if result is some(taken) {
    every piece in present.service.pieces {
      present.picks.of(piece.id) == @before.picks.of(piece.id)
        or (not @replaces_all
          and taken.service.piece(piece.id) is not none
          and taken.picks.of(piece.id) == present.picks.of(piece.id))
    }
  }

  // Every other pick is as the step leaves it.
  claim if result is some(taken) {
    every id: Int {
      present.picks.of(id) != @before.picks.of(id) or taken.picks.of(id) == @after.picks.of(id)
    }
  }

  if not @can_start_from(present) { return none }
  var taken = copy @after
  for piece in present.service.pieces {
    if @spares(piece.id) { taken.picks.set(piece.id, present.picks.of(piece.id)) }
  }

  taken
}
