import icons { Icon }
import ../desk
import ../rules/request { Request }
import ../rules/review { Fault }
import ../viewing
import ./findings { all_clear }

// This is kept out here, so that the approver can look at the other tabs before signing.
var name = ""

pub view Approval() {
  <div class="approval stack">
    <h2>
      if desk.problem_count == 0 { "Ready to approve" } else { "Not ready to approve" }
    </h2>
    <p class="muted">"All of these have to be true."</p>
    <ul class="checklist">
      <Check problems={desk.gaps.size} text="The form itself is in order."/>
      for fault in Fault.all {
        <Check
          problems={desk.cases.count(case => case.has(fault, desk.schedule))}
          text={all_clear(fault)}
        />
      }
    </ul>
    if desk.problem_count > 0 {
      <p><button class="link" on.click={viewing.show(:dry_run)}>"See what to fix"</button></p>
    }
    <SignatureForm/>
  </div>
}

view Check(problems: Int, text: Str) {
  <li class.failed={problems > 0}>
    <Icon name={if problems == 0 { icons.circle_check } else { icons.circle_x }}/>
    {text}
    if problems > 0 {
      <span class="badge danger">" {problems.with_commas()} to fix"</span>
    }
  </li>
}

view SignatureForm() {
  // The tick is for one version of the request, since any edit or load may change who loses what.
  var accepted: Request? = none

  live losing = desk.losing.size
  live can_sign =
    desk.problem_count == 0 and not @name.is_blank() and (@losing == 0 or @accepted == desk.request)

  <form class="entry" on.submit={if @can_sign { desk.sign(@name.trim()) }}>
    <label>"Approver’s name" <input autocomplete="name" value={edit @name}/></label>
    if @losing > 0 {
      <label>
        <input
          type="checkbox"
          checked={@accepted == desk.request}
          on.change={@accepted = if checked { desk.request } else { none }}
        />
        "I accept that {@losing.with_noun("customer", "customers")} will lose a feature"
      </label>
    }
    <p class="hint">"Approving locks the form, and draws up the migration list and the notices."</p>
    <button class="primary" disabled={not @can_sign}><Icon name={icons.stamp}/>"Approve"</button>
  </form>
}
