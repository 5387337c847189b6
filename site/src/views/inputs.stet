// The panel where everything is entered.
import icons { Icon }
import widgets/tabs
import ./music { Music }
import ./singers { Singers }
import ../current
import ../drafts
import ../rules/entry { Row }
import ../store

table Topic | label: Str {
  music     | "The music"
  singers   | "Today’s singers"
}

var topic = Topic.singers

// A field that's removed while it has the focus never hears that it was left.
fn show(wanted: Topic) {
  drafts.finish()
  @topic = wanted
}

pub fn show_music() { show(:music) }

pub view Inputs(...section) {
  <section class="panel" aria-label="The music and the singers" ...>
    <tabs.Tabs
      id="topics"
      aria-label="What to enter"
      items={Topic.all}
      selected={@topic}
      on.select={show(value)}
    >
      view label(item) {
        match item {
          :music => <Icon name={icons.music}/>
          :singers => <Icon name={icons.users}/>
        }
        {item.label}
      }
    </tabs.Tabs>
    <tabs.Panel id="topics" class="stack">
      match @topic {
        :music => {
          for singer in store.service.singers {
            <MistakeElsewhere row={:singer(singer.id)} owner={singer.title()} under={:singers}/>
          }
          <Music key={current.piece.id}/>
        }
        :singers => {
          for part in current.plan.parts {
            <MistakeElsewhere
              row={:part(current.piece.id, part.id)}
              owner={part.title()}
              under={:music}
            />
          }
          <Singers/>
        }
      }
    </tabs.Panel>
  </section>
}

// The page's answer doesn't use what was typed, and that has to be plain while the row is hidden.
view MistakeElsewhere(row: Row, owner: Str, under: Topic) {
  if drafts.of(row)?.complaint() is some(complaint) {
    <p class="mistake" role="alert">"Check {owner} under “{under.label}”. {complaint.message}"</p>
  }
}
