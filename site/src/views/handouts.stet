// Copying and printing, for a piece's cue sheet and for the service sheet.
import widgets/toasts

// Whether a printout is of the service, and not of the open piece.
pub var is_service_wanted = false

pub fn print_piece() {
  put_service_away()
  print_page()
}

pub fn print_service() {
  @is_service_wanted = true
  print_page()
}

// A phone may lay out the paper after it has said that printing is over. So the service sheet stays
// until the page is next used.
pub fn put_service_away() { @is_service_wanted = false }

// The press on Print may be what leaves a mistyped field, and its warning has to be on the sheet.
action print_page() {
  skip if running

  await next_draw()
  Window.print()
}

pub action copy_text(text: Text, name: Text) {
  skip if running

  if await Clipboard.write(text) {
    toasts.show("{name} is copied.", kind: :success)
  } else {
    toasts.show("This browser wouldn’t copy it.", kind: :error)
  }
}
