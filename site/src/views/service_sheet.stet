// Every piece's cue sheet, in order, to copy or to print.
import ./cue_sheet { Cues }
import ./handouts
import ../choice
import ../drafts
import ../rules/cue_text { service_text }
import ../rules/sheets { Sheet, sheets_of }
import ../session
import ../store

fn sheets() -> List<Sheet> { sheets_of(store.service, choice.picks, drafts.mistaken) }

pub fn copy_service() {
  handouts.copy_text(service_text(sheets()), "The service sheet")
}

// This shows only on paper.
pub view ServiceSheet() {
  if handouts.is_service_wanted {
    <div class="service-sheet">
      for i, sheet in sheets() {
        <section class="panel">
          <h1>"{i + 1}. {sheet.plan.title}"</h1>
          <Cues sheet={sheet}/>
        </section>
      }
    </div>
  }
}
