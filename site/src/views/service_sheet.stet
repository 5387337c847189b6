// Every piece's cue sheet, in order, to copy or to print.
import ./cue_sheet { Cues }
import ../choice
import ../drafts
import ../rules/cue_text { service_text }
import ../rules/sheets { Sheet, sheets_of }
import ../session
import ../store

// Whether a printout is of the service, and not of the open piece.
var is_wanted = false

fn sheets() -> List<Sheet> { sheets_of(store.service, choice.picks, drafts.mistaken) }

pub fn copy_service() {
  cue_sheet.copy_text(service_text(sheets()), "The service sheet")
}

pub fn print_service() {
  @is_wanted = true
  cue_sheet.print_cues()
}

// A phone may lay out the paper after it has said that printing is over. So the sheet stays until
// the page is next used.
pub fn put_away() { @is_wanted = false }

// This shows only on paper.
pub view ServiceSheet() {
  if @is_wanted {
    <div class="service-sheet">
      for i, sheet in sheets() {
        <section class="panel">
          <h1>"{i + 1}. {sheet.plan.title}"</h1>
          <Cues sheet={sheet}/>
        </section>
      }
    </div>
  }
}
