// The table of comfortable keys.
import extra/data_table { column }
import ../choice
import ../current
import ../rules/standings { Standing, standings }
import ../rules/wording { signed }

pub view RankedKeys() {
  live columns = [
    column("name", "Key", sortable: false),
    column("shift", "Move"),
    column("room", "Least room"),
    column("stretched", "A stretch for", sortable: false),
    column("trumpet", "B♭ trumpet", sortable: false),
    column("guitar", "Guitar", sortable: false),
  ]
  live table = data_table.table(standings(current.plan), row => "{row.shift}", @columns)
  live why_empty = if choice.finding is :only_hard_keys(_) {
    "They’re all hard for the organist. You can still pick one under “Every key at a glance”."
  } else {
    "There are none. Try moving a singer to another part, or rewriting an extreme note."
  }

  <section class="panel ranked">
    <header>
      <h2>"Comfortable keys, best first"</h2>
      <p class="hint">
        "By the fewest singers stretched, then the most room up to two semitones, then the smallest move"
      </p>
    </header>
    <data_table.Table table={@table} label="Comfortable keys" cards={false} empty={@why_empty}>
      view cell(row, field) {
        match field {
          "name" => <KeyButton standing={row}/>
          "shift" => "{signed(row.shift)}"
          "room" => {
            <b>"{row.room} "</b> <span class="muted">{row.tightest}</span>
          }
          "stretched" if row.stretched.is_empty() => <span class="muted">"Nobody"</span>
          else => "{@table.cell_text(row, field)}"
        }
      }
    </data_table.Table>
  </section>
}

view KeyButton(standing: Standing) {
  <button
    class="plain row-link"
    aria-label="Show {standing.name}, ranked {standing.rank}"
    aria-current={if standing.shift == choice.shift { "true" } else { none }}
    on.click={choice.pick(standing.shift)}
  >
    <span class="rank">"{standing.rank}"</span>
    " {standing.name}"
  </button>
}
