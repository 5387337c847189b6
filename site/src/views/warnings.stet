// What the answer leaves out. The verdict and the cue sheet both say it.
import ../drafts
import ../rules/warnings { warnings }
import ../session

pub view Warnings() {
  // A row announces its own mistake, and a name changes with each key that's typed in it.
  for i, warning in warnings(session.plan, session.piece.id, drafts.mistaken) key i {
    <p class="alert warning" aria-live="off">{warning}</p>
  }
}
