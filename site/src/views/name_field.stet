// A field for a name or a title. It reports each key, so that nothing is lost if it's never left.
import ../session

pub view NameField(label: Str, name: Str, on.change: Text, ...input) {
  // The label may have the name in it, and a screen reader would say it again after every key.
  var label_when_entered: Text? = none

  <input
    aria-label={@label_when_entered else label}
    autocomplete="off"
    value={name}
    on.focus={@label_when_entered = label}
    on.input={on.change(value)}
    on.keydown.enter={session.end_step()}
    on.blur={
      @label_when_entered = none
      session.end_step()
    }
    ...
  />
}
