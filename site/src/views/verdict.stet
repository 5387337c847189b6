// The answer, at the top of the page.
import ./warnings { Warnings }
import ../choice
import ../current
import ../rules/wording

pub view Verdict() {
  live verdict = wording.verdict(current.plan)

  <section class="verdict" class.stuck={choice.finding is not :best_key(_, _)} aria-live="polite">
    // The title changes with each key that's typed in it.
    <p class="piece" aria-live="off">
      if not current.plan.title.is_blank() { "{current.plan.title.trim()} · " }
      "Written in {current.plan.original_key.name()}"
    </p>
    <h2>{@verdict.headline}</h2>
    for i, reason in @verdict.reasons key i { <p class="reason">{reason}</p> }
    <Warnings warnings={choice.sheet.warnings}/>
  </section>
}
