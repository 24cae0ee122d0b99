import icons { Icon }
import widgets/dialog
import widgets/menus
import ../desk
import ../phrases { headline }
import ../sample { blank_draft, first_draft }
import ../viewing

pub view Masthead() {
  <header class="masthead">
    <span class="wordmark"><Icon name={icons.sunset}/>"Sundown"</span>
    <h1>{headline(desk.proposal, desk.roster)}</h1>
    <div class="tools">
      <VerdictPill/>
      <button
        class="ghost icon"
        aria-label="Undo"
        data-tip="Undo"
        disabled={not desk.can_undo}
        on.click={desk.step_back()}
      >
        <Icon name={icons.undo_2}/>
      </button>
      <button
        class="ghost icon"
        aria-label="Redo"
        data-tip="Redo"
        disabled={not desk.can_redo}
        on.click={desk.step_forward()}
      >
        <Icon name={icons.redo_2}/>
      </button>
      <StartOver/>
    </div>
  </header>
}

view VerdictPill() {
  is_sound = desk.is_approved or desk.problem_count == 0

  <button
    class="verdict-pill small"
    class.sound={is_sound}
    on.click={viewing.show(if is_sound { :approval } else { :dry_run })}
  >
    if desk.is_approved {
      "Approved"
    } else if is_sound {
      "Ready to approve"
    } else {
      {desk.problem_count.with_noun("problem", "problems")}
    }
  </button>
}

view StartOver() {
  <menus.Menu class="ghost icon" aria-label="Start over" data-tip="Start over">
    view label() { <Icon name={icons.file_plus}/> }
    <menus.MenuItem on.click={ask_to_start_over(is_blank: false)}>
      "Start over with the sample"
    </menus.MenuItem>
    <menus.MenuItem on.click={ask_to_start_over(is_blank: true)}>
      "Start over with a blank form"
    </menus.MenuItem>
  </menus.Menu>
}

action ask_to_start_over(is_blank: Bool) {
  skip if running

  seen = copy desk.request
  detail = "This request, and any approval of it, will be gone for good."
  if await dialog.confirm(
    "Start over?",
    detail: detail,
    accept: "Discard it",
    is_destructive: true,
  ) {
    desk.start_over(seen, today => if is_blank { blank_draft(today) } else { first_draft(today) })
    viewing.show(:dry_run)
  }
}
