import ./choirs { made_up }
import ./helpers { first_plan, seated, service_of }
import ./notes { Note }
import ./plan { Plan, Seat, range }

test "a plan that was saved when every singer had a range opens as it was" {
  low = `{"letter":"b","accidental":-1,"octave":2}`
  notes = `{"low":` + low + `,"high":{"letter":"e","accidental":0,"octave":4}}`
  saved = `{"title":"Ave","original_key":{"signature":1,"mode":"major"},`
    + `"parts":[{"id":3,"name":"Tenor","range":`
    + notes
    + `}],`
    + `"singers":[{"id":7,"name":"","part_id":3,"range":`
    + notes
    + `,"is_here":false}],`
    + `"coverage":"everyone","instruments":["horn_f"]}`
  expect read_service(saved).map(first_plan) == Plan {
    title: "Ave",
    original_key: MusicKey { signature: 1, mode: :major },
    parts: [Part { id: 3, name: "Tenor", range: range("Bb2", "E4") }],
    seats: [seated(7, "", 3, range("Bb2", "E4"), is_here: false)],
    coverage: :everyone,
    instruments: [:horn_f],
  }
}

// These spell out the format from before there were pieces, so that no change to a type alters it.
fn old_note(note: Note) -> Text {
  json.fill(
    `{"letter":?,"accidental":?,"octave":?}`,
    note.letter.name,
    Int(note.accidental),
    note.octave,
  )
}

fn old_range(given: NoteRange?) -> Text {
  notes = given else return ""
  `,"range":{"low":` + old_note(notes.low) + `,"high":` + old_note(notes.high) + "}"
}

fn old_part(part: Part) -> Text {
  start = part.first_note.map(it => `,"first_note":` + old_note(it)) else ""
  "\{\"id\":{part.id},\"name\":\"{part.name}\"{old_range(part.range)}{start}}"
}

fn old_singer(seat: Seat) -> Text {
  singer = seat.singer
  place = "\"part_id\":{seat.part_id},\"is_here\":{singer.is_here}"
  "\{\"id\":{singer.id},\"name\":\"{singer.name}\",{place}{old_range(singer.range)}}"
}

fn old_plan(plan: Plan) -> Text {
  (signature, mode) = (plan.original_key.signature, plan.original_key.mode.name)
  members: List<Text> = [
    "\"title\":\"{plan.title}\"",
    "\"original_key\":\{\"signature\":{signature},\"mode\":\"{mode}\"}",
    "\"parts\":[{plan.parts.map(old_part).join(",")}]",
    "\"singers\":[{plan.seats.map(old_singer).join(",")}]",
    "\"coverage\":\"{plan.coverage.name}\"",
    "\"instruments\":[{plan.instruments.map(it => json.quote(it.name)).join(",")}]",
    "\"organist\":\"{plan.organist.name}\"",
  ]

  "\{{members.join(",")}}"
}

test "a made-up plan from before there were pieces is read as a service of that one piece" (
  seed: u32,
  organist: Organist,
) {
  plan = Plan { ..made_up(seed), organist }
  expect read_service(old_plan(plan)) == service_of(plan)
}
