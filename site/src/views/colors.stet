import ../current
import ../rules/plan { Part }

const color_count = 6

// The number in a part's class, from voice-0 to voice-5, which style.css gives a color.
pub fn color_at(position: Int) -> Int { position % color_count }

// For a part of the open piece.
pub fn color_of(part: Part) -> Int {
  color_at(current.plan.parts.find_where(other => other.id == part.id) else 0)
}
