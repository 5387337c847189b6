// A short staff. Its signs are drawn as paths, since few devices have a music font.
import ../rules/keys { MusicKey }
import ../rules/notes { Accidental, Note }
import ../rules/staff { Clef, ledger_heights }

const note_x = 122

fn y_at(height: Int) -> Int { -4 * height }

pub view Staff(clef: Clef, in_key: MusicKey, note: Note? = none) {
  live height = note.map(it => clef.height_of(it)) else 0
  live top = min(-33, y_at(@height) - 15)
  live bottom = max(38, y_at(@height) + 12)

  <svg viewBox="0 {@top} 145 {@bottom - @top}" aria-hidden="true">
    <path class="lines" d="M0 -16h145M0 -8h145M0 0h145M0 8h145M0 16h145"/>
    <g class="clef" data-clef={clef.name} transform="translate(3 0)"><ClefSign clef={clef}/></g>
    for i, sign_height in clef.signature_heights(in_key) key i {
      <g class="signature" transform="translate({37 + 8 * i} {y_at(sign_height)})">
        <Sign accidental={if in_key.signature > 0 { 1 } else { -1 }}/>
      </g>
    }
    if note is some(shown) {
      for ledger in ledger_heights(@height) {
        <path class="lines" d="M{note_x - 10} {y_at(ledger)}h20"/>
      }
      <g class="note" transform="translate({note_x} {y_at(@height)})">
        if not in_key.has(shown) {
          <g transform="translate(-15 0)"><Sign accidental={shown.accidental}/></g>
        }
        <ellipse class="solid" rx="5.4" ry="3.8" transform="rotate(-20)"/>
      </g>
    }
  </svg>
}

view ClefSign(clef: Clef) {
  // Three strokes side by side give the thick and thin of a broad nib.
  for nib in -1..=1 {
    <g transform="translate({F64(nib) * 0.55} 0)">
      if clef == :bass {
        <path d="M3 -9C3 -17 18 -19 18 -7C18 2 10 8 2 12"/>
      } else {
        <path d="M11 12C6 10 7 2 13 2C22 2 23 16 12.5 16C3 16 -0.5 6 5 -1.5C9 -7 16 -11 16 -19"/>
        <path d="M16 -19C16 -23 15 -26 13.5 -27C10 -24 8.5 -19 9.5 -13L15 21C16 28 8 29.5 6.5 25"/>
      }
    </g>
  }
  if clef == :bass {
    <circle class="solid" cx="5" cy="-8" r="3"/>
    <circle class="solid" cx="23" cy="-12" r="1.5"/>
    <circle class="solid" cx="23" cy="-4" r="1.5"/>
  } else {
    <circle class="solid" cx="8" cy="23.5" r="2.7"/>
  }
  if clef == :octave_treble { <text class="solid" x="9" y="36">"8"</text> }
}

view Sign(accidental: Accidental) {
  <g data-sign={accidental}>
    match accidental {
      -2 => { <g transform="translate(-6 0)"><Flat/></g> <Flat/> }
      -1 => <Flat/>
      0 => {
        <path d="M-2 -10V4M2 -4V10"/> <path class="heavy" d="M-2 -2.5l4 -1M-2 3.5l4 -1"/>
      }
      1 => {
        <path d="M-1.4 -9V10.5M1.4 -10.5V9"/> <path
          class="heavy"
          d="M-3.4 -2.4l6.8 -2M-3.4 4.4l6.8 -2"
        />
      }
      2 => <path class="heavy" d="M-3 -3l6 6M-3 3l6 -6"/>
    }
  </g>
}

view Flat() {
  <path d="M-2.5 -14V4.5"/>
  <path class="solid" d="M-2.5 5C8 -2 2 -7 -2.5 -2.5V-1.3C1 -5 3.5 -1 -2.5 4Z"/>
}
