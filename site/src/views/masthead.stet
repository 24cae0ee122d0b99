import icons { Icon }
import ../desk
import ../phrases { headline }
import ../viewing

pub view Masthead() {
  <header class="masthead">
    <span class="wordmark"><Icon name={icons.sunset}/>"Sundown"</span>
    <h1>{headline(desk.proposal)}</h1>
    <div class="tools">
      <VerdictPill/>
      <button
        class="ghost icon"
        aria-label="Undo"
        data-tip="Undo"
        disabled={not desk.can_undo}
        on.click={desk.step_back()}
      >
        <Icon name={icons.undo_2}/>
      </button>
      <button
        class="ghost icon"
        aria-label="Redo"
        data-tip="Redo"
        disabled={not desk.can_redo}
        on.click={desk.step_forward()}
      >
        <Icon name={icons.redo_2}/>
      </button>
    </div>
  </header>
}

view VerdictPill() {
  is_sound = desk.is_approved or desk.problem_count == 0

  <button
    class="verdict-pill small"
    class.sound={is_sound}
    on.click={viewing.show(if is_sound { :approval } else { :dry_run })}
  >
    if desk.is_approved {
      "Approved"
    } else if is_sound {
      "Ready to approve"
    } else {
      {desk.problem_count.with_noun("problem", "problems")}
    }
  </button>
}
