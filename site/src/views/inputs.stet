// The panel where everything is entered.
import icons { Icon }
import widgets/tabs
import ./music { Music }
import ./singers { Singers }

type Topic = music | singers

var topic = Topic.singers

pub fn show_music() { @topic = :music }

pub view Inputs(...section) {
  <section class="panel" aria-label="The music and the singers" ...>
    <tabs.Tabs
      id="topics"
      aria-label="What to enter"
      items={Topic.all}
      selected={@topic}
      on.select={@topic = value}
    >
      view label(item) {
        match item {
          :music => { <Icon name={icons.music}/> "The music" }
          :singers => { <Icon name={icons.users}/> "Today’s singers" }
        }
      }
    </tabs.Tabs>
    <tabs.Panel id="topics" class="stack">
      match @topic {
        :music => <Music/>
        :singers => <Singers/>
      }
    </tabs.Panel>
  </section>
}
