// The name of the key that's showing, and the buttons that change it.
import icons { Icon }
import ../choice
import ../rules/keys { max_shift }
import ../rules/wording { movement, sharps_or_flats }

pub view Stepper() {
  <div class="stepper">
    <div class="dial">
      <button
        class="icon"
        aria-label="Down a semitone"
        disabled={choice.shift == -max_shift}
        on.click={choice.pick(choice.shift - 1)}
      >
        <Icon name={icons.chevron_left}/>
      </button>
      <div class="showing" aria-live="polite">
        <h2>{choice.new_key.name()}</h2>
        <p class="hint">"{movement(choice.shift)} · {sharps_or_flats(choice.new_key)}"</p>
      </div>
      <button
        class="icon"
        aria-label="Up a semitone"
        disabled={choice.shift == max_shift}
        on.click={choice.pick(choice.shift + 1)}
      >
        <Icon name={icons.chevron_right}/>
      </button>
    </div>
    if choice.is_comfortable {
      <span class="badge success"><Icon name={icons.check}/>"Comfortable"</span>
    } else {
      <span class="badge danger"><Icon name={icons.x}/>"Out of range"</span>
    }
    <div class="jumps">
      <button class="small" on.click={choice.pick(0)}>"As written"</button>
      <button
        class="small"
        aria-pressed={not choice.is_picked}
        on.click={choice.follow_suggestion()}
      >
        match choice.finding {
          :best_key(_, _) => "Best key"
          :only_hard_keys(_) => "Best hard key"
          :no_key => "Nearest miss"
        }
      </button>
    </div>
  </div>
}
