// A slow, plain model of README.md's rules. It uses the program's types and none of its functions,
// so that one slip can't change both.
import ./instruments { Instrument }
import ./keys { MusicKey }
import ./notes { Note }
import ./organist { Organist }
import ./plan { NoteRange, Part, Plan, Singer }

const letters = ["C", "D", "E", "F", "G", "A", "B"]
const white_keys = [0, 2, 4, 5, 7, 9, 11]
const signs = ["♭♭", "♭", "", "♯", "♯♯"]

fn word(words: Str, at: Int) -> Text { words.split(' ').list()[at] }

pub fn pitch(note: Note) -> Int {
  12 + 12 * note.octave + white_keys[Int(note.letter)] + note.accidental
}

fn keynote(of: MusicKey) -> Text {
  match of.mode {
    :major => word("C♭ G♭ D♭ A♭ E♭ B♭ F C G D A E B F♯ C♯", of.signature + 7)
    :minor => word("A♭ E♭ B♭ F C G D A E B F♯ C♯ G♯ D♯ A♯", of.signature + 7)
  }
}

pub fn key_name(of: MusicKey) -> Text { "{keynote(of)} {of.mode.name}" }

fn key_letter(of: MusicKey) -> Int {
  letters.find_where(letter => keynote(of).starts_with(letter)) else panic("It has a letter.")
}

fn key_pitch(of: MusicKey) -> Int {
  sign = if keynote(of).ends_with("♯") { 1 } else if keynote(of).ends_with("♭") { -1 } else { 0 }
  white_keys[key_letter(of)] + sign
}

pub fn moved_key(from: MusicKey, shift: Int) -> MusicKey {
  if shift % 12 == 0 { return from }
  all = List.filled_by(15, i => MusicKey { signature: i - 7, mode: from.mode })
  names = all.filter(it => (key_pitch(it) - key_pitch(from) - shift) % 12 == 0)
  names.sorted_by(it => (it.signature.abs(), (it.signature > 0) != (from.signature > 0)))[0]
}

table most_played(organist: Organist) -> Int {
  :up_to_1 => 1
  :up_to_2 => 2
  :up_to_3 => 3
  :up_to_4 => 4
  :up_to_5 => 5
  :any_key => 7
}

// The sharps or flats of a key that's hard, as in "6 flats". No hard key has just one.
pub fn hardness(plan: Plan, shift: Int) -> Text? {
  sung = moved_key(plan.original_key, shift)
  count = sung.signature.abs()
  if sung == plan.original_key or count <= most_played(plan.organist) { return none }
  "{count} {if sung.signature > 0 { "sharps" } else { "flats" }}"
}

// What a cue sheet says of a hard key.
pub fn hard_notice(plan: Plan, shift: Int) -> List<Text> {
  ["This key is hard for the organist, with {hardness(plan, shift) else return []}."]
}

// Walks up the scale from its keynote, looking for the sound.
fn letter_in_scale(sound: Int, of: MusicKey) -> Int? {
  scale = if of.mode == :major { [0, 2, 4, 5, 7, 9, 11] } else { [0, 2, 3, 5, 7, 8, 10] }
  (key_letter(of) + try scale.find((sound - key_pitch(of)).floor_mod(12))) % 7
}

// A note that lands in the new scale takes its letter there. Any other moves by as many letters as
// the keynote does.
pub fn moved_note(note: Note, from: MusicKey, shift: Int) -> Text {
  to = moved_key(from, shift)
  sound = pitch(note) + shift
  parallel = (Int(note.letter) + key_letter(to) - key_letter(from) + 7) % 7
  letter = if shift == 0 { parallel } else { letter_in_scale(sound, to) else parallel }
  for accidental in -2..=2 {
    c_below = sound - accidental - white_keys[letter]
    if c_below % 12 == 0 {
      return "{letters[letter]}{signs[accidental + 2]}{c_below / 12 - 1}"
    }
  }

  "{word("C C♯ D E♭ E F F♯ G A♭ A B♭ B", sound % 12)}{sound / 12 - 1}"
}

table written_higher_by(instrument: Instrument) -> Int {
  :trumpet_b_flat or :clarinet_b_flat => 2
  :trumpet_c                          => 0
  :trumpet_d                          => -2
  :clarinet_a                         => 3
  :horn_f                             => 7
  :alto_sax                           => 9
  :tenor_sax                          => 14
}

pub fn written_key(instrument: Instrument, concert: MusicKey) -> Text {
  key_name(moved_key(concert, written_higher_by(instrument)))
}

// The key that a copyist would reach, by counting out an interval's letters and semitones.
pub fn key_at_interval(from: MusicKey, letters_up: Int, semitones_up: Int) -> Text {
  letter = (key_letter(from) + letters_up).floor_mod(7)
  sound = key_pitch(from) + semitones_up
  sign = [0, 1, 2, 3, 4].first_where(i => (white_keys[letter] + i - 2 - sound) % 12 == 0)
  "{letters[letter]}{signs[sign else panic("Two signs will do.")]} {from.mode.name}"
}

pub fn capo(concert: MusicKey) -> Text {
  shapes: List<(Str, Int)> = match concert.mode {
    :major => [("C", 0), ("G", 7), ("D", 2), ("A", 9), ("E", 4)]
    :minor => [("Am", 9), ("Em", 4), ("Dm", 2)]
  }

  (fret, shape) =
    shapes.map(it => ((key_pitch(concert) - it.1).floor_mod(12), "{it.0}")).sorted()[0]
  if fret == 0 { "No capo, {shape} shapes" } else { "Capo {fret}, {shape} shapes" }
}

fn present(plan: Plan, part: Part) -> List<Singer> {
  on_part = plan.seats.filter(it => it.part_id == part.id).map(it => it.singer)
  on_part.filter(it => it.is_here and it.range is not none)
}

fn is_within(sound: Int, range: NoteRange?) -> Bool {
  notes = range else panic("Only those with a range are counted.")
  pitch(notes.low) <= sound <= pitch(notes.high)
}

pub fn is_sung(plan: Plan, part: Part, sound: Int) -> Bool {
  here = present(plan, part)
  able = here.count(singer => is_within(sound, singer.range))
  able > 0 and (plan.coverage == :someone or able == here.size)
}

pub fn pitches(part: Part, shift: Int) -> List<Int> {
  low = pitch(part.range.low)
  List.filled_by(pitch(part.range.high) - low + 1, i => low + i + shift)
}

pub fn missed(plan: Plan, part: Part, shift: Int) -> Int {
  pitches(part, shift).count(sound => not is_sung(plan, part, sound))
}

pub fn all_fit(plan: Plan, parts: [Part], shift: Int) -> Bool {
  parts.all(part => missed(plan, part, shift) == 0)
}

// How far the parts could slide either way, and still fit.
pub fn room(plan: Plan, parts: [Part], shift: Int) -> Int? {
  var far = 0
  while all_fit(plan, parts, shift - far) and all_fit(plan, parts, shift + far) { far += 1 }
  if far == 0 { none } else { far - 1 }
}

pub fn stretched(plan: Plan, shift: Int) -> List<Text> {
  var names = List<Text>()
  for part in plan.parts {
    for singer in present(plan, part) {
      if not pitches(part, shift).all(it => is_within(it, singer.range)) { names.push(singer.name) }
    }
  }

  names
}

// 0, −1, +1, −2, +2 and so on.
const nearest_first = List.filled_by(25, i => if i % 2 == 0 { i / 2 } else { -(i + 1) / 2 })

pub fn comfortable(plan: Plan) -> List<Int> {
  fitting = nearest_first.filter(shift => all_fit(plan, plan.parts, shift))
  roomiest_first =
    fitting.sorted_by(shift => -min(2, room(plan, plan.parts, shift) else panic("It fits.")))
  roomiest_first.sorted_by(shift => stretched(plan, shift).size)
}

pub fn ranking(plan: Plan) -> List<Int> {
  comfortable(plan).filter(shift => hardness(plan, shift) is none)
}

pub fn left_out(plan: Plan) -> List<Int> {
  comfortable(plan).filter(shift => hardness(plan, shift) is not none)
}

pub fn suggestion(plan: Plan) -> Int {
  if (ranking(plan) + left_out(plan)).first() is some(best) { return best }
  nearest_first.min_by(shift => plan.parts.sum(part => missed(plan, part, shift)))
    else panic("There are 25.")
}

fn share_a_key(plan: Plan, parts: [Part]) -> Bool {
  nearest_first.any(shift => all_fit(plan, parts, shift))
}

// The names in every set of parts that shares no key, but would without any one of them.
pub fn conflicts(plan: Plan) -> List<List<Text>> {
  var sets: List<List<Part>> = [[]]
  for part in plan.parts { sets += sets.map(set => set + [part]) }
  sets.retain(set => not share_a_key(plan, set))
  sets.retain(set => set.all(excused => share_a_key(plan, set.filter(part => part != excused))))
  sets.map(set => set.map(part => part.name))
}

// What's said of those who are ticked and have no range.
pub fn not_counted(plan: Plan) -> List<Text> {
  singers = plan.seats.map(it => it.singer)
  var names = singers.filter(it => it.is_here and it.range is none).map(it => it.name)
  last = names.pop() else return []
  who = if names.is_empty() { "{last} isn’t" } else { "{names.join(", ")} and {last} aren’t" }
  ["{who} counted yet, as no range has been given."]
}

// What the cue sheet tells each part and player.
pub fn cues(plan: Plan, shift: Int) -> List<Text> {
  concert = moved_key(plan.original_key, shift)
  starts = plan.parts.filter_map(part => {
    part.first_note.map(
      first => "{part.name} starts on {moved_note(first, plan.original_key, shift)}"
    )
  })

  players = plan.instruments.map(it => "{it.title} reads in {written_key(it, concert)}")
  starts + players + ["Guitar: {capo(concert)}"]
}
