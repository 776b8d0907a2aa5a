// The line that says that something saved couldn't be read.
import icons { Icon }
import ./saving

pub view DamageNotice() {
  if saving.has_damage {
    <div class="damage alert warning" role="alert">
      <p>"Some saved progress couldn't be read."</p>
      <button class="ghost small" on.click={saving.dismiss_damage()}>
        <Icon name={icons.x}/><span class="wordy">"Dismiss"</span>
      </button>
    </div>
  }
}
