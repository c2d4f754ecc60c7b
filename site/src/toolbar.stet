// The buttons that act on the whole plan.
import icons { Icon }
import ./desk

pub view Toolbar() {
  <div class="row toolbar">
    <button class="primary" on.click={desk.pin()}>
      <Icon name={icons.pin}/>
      if desk.pinned is none { "Pin this plan" } else { "Pin this one instead" }
    </button>
  </div>
}
