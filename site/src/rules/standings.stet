// What the table of comfortable keys says about each one.
import fields
import ./guitar { capos }
import ./instruments { Instrument }
import ./keys { Shift }
import ./plan { Plan }
import ./ranking { ranked_shifts }
import ./wording { abridged, stretched_names }

pub data Standing {
  rank: Int,
  name: Text,
  shift: Int,
  room: Int,
  tightest: Text,
  stretched: Text,
  trumpet: Text,
  guitar: Text,
}

pub Standing is fields.Fields

pub fn standings(plan: Plan) -> List<Standing> {
  ranked = ranked_shifts(plan)
  List.filled_by(ranked.size, i => standing(plan, ranked[i], i + 1))
}

fn standing(plan: Plan, shift: Shift, rank: Int) -> Standing {
  concert = plan.original_key.shifted(shift)
  room = plan.choir().map(section => section.room(shift)).min() else panic("A plan has a part.")
  tightest = plan.parts.filter(part => plan.section(part).room(shift) == room)
  stretched = stretched_names(plan, shift)
  Standing {
    rank,
    name: concert.name(),
    shift,
    room,
    tightest: tightest.map(part => "{part.title()}").join(", "),
    stretched: abridged(stretched) else stretched.join(", "),
    trumpet: Instrument.trumpet_b_flat.written_key(concert).name(),
    guitar: capos(concert)[0].label(),
  }
}
