// A guitar's neck, with the capo on it and the fingers on the key's first chord.
import ../rules/guitar { Capo }

fn fret_x(fret: Int) -> Int { 14 + 34 * fret }

// The lowest string is at the bottom, as the player sees it.
fn string_y(string: Int) -> Int { 60 - 10 * string }

pub view Fretboard(capo: Capo) {
  <svg viewBox="0 0 260 70" aria-hidden="true">
    <rect class="wood" x="12" y="5" width="248" height="60" rx="2"/>
    for fret in 0..=7 {
      <path class="fret" class.nut={fret == 0} d="M{fret_x(fret)} 5v60"/>
    }
    for fret in [3, 5, 7] {
      <circle class="inlay" cx={fret_x(fret) - 17} cy="35" r="2.5"/>
    }
    for string in 0..6 {
      <path class="string" d="M12 {string_y(string)}H260" stroke-width={1.5 - 0.18 * F64(string)}/>
    }
    if capo.fret > 0 {
      <rect class="capo" x={fret_x(capo.fret) - 15} width="11" height="70" rx="5"/>
    }
    for string, stop in capo.fingering() key string {
      match stop {
        none => <path class="silent" d="M2 {string_y(string) - 2}l5 5m0 -5l-5 5"/>
        some(0) => {}
        some(frets) => <circle
          class="finger"
          cx={fret_x(capo.fret + frets) - 12}
          cy={string_y(string)}
          r="4.5"
        />
      }
    }
  </svg>
}
