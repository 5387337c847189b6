// The answer, at the top of the page.
import ./warnings { Warnings }
import ../choice
import ../rules/wording
import ../session

pub view Verdict() {
  live verdict = wording.verdict(session.plan)

  <section class="verdict" class.stuck={choice.ranked.is_empty()} aria-live="polite">
    // The title changes with each key that's typed in it.
    <p class="piece" aria-live="off">
      if not session.plan.title.is_blank() { "{session.plan.title.trim()} · " }
      "Written in {session.plan.original_key.name()}"
    </p>
    <h2>{@verdict.headline}</h2>
    for i, reason in @verdict.reasons key i { <p class="reason">{reason}</p> }
    <Warnings warnings={choice.sheet.warnings}/>
  </section>
}
