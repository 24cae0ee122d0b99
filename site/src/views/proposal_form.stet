import browser
import ../desk
import ../rules/calendar { long_date }
import ./controls { DateField, Part, set_ticked }
import ./customer_source { CustomerSource }
import ./exceptions { Exceptions }
import ./move_cards { MoveCards }
import ./name_fields { NameFields }
import ./plan_cards { PlanCards }

pub view ProposalForm() {
  noun = if desk.roster.source is none { "made-up customer" } else { "customer" }

  <div class="form">
    if desk.is_unreadable {
      <p class="alert warning">"The saved request couldn’t be read, so this is the sample."</p>
    }
    if desk.is_approved {
      <p class="alert success">"This request is approved. To change it, withdraw the approval."</p>
    } else {
      <p class="muted">
        "Describe the change. Every edit is tried on {desk.customers.size.with_noun(noun, "{noun}s")}, "
        "to show who it would let down before anyone is told."
      </p>
    }
    <CustomerSource/>
    // The key clears any entry that another tab's approval has cut off.
    <fieldset
      key={desk.is_approved}
      aria-label="Change request"
      disabled={desk.is_approved}
      on.mount={save_typing_when_hidden(element)}
    >
      <Part number={1} title="What’s being retired"><Retiring/></Part>
      <Part number={2} title="Notice and timing"><ScheduleFields/></Part>
      <Part number={3} title="Replacement plans"><PlanCards/></Part>
      <Part number={4} title="Who moves where"><MoveCards/></Part>
      <Part number={5} title="Exceptions"><Exceptions/></Part>
      <Part number={6} title="Names in letters"><NameFields/></Part>
    </fieldset>
  </div>
}

// A field is saved as it's left, and a reload or a close hides the page without leaving it.
fn save_typing_when_hidden(form: HTMLElement) {
  document.on_visibilitychange(_ => {
    if document.hidden and document.active_element is some(field) and form.contains(field) {
      field.blur()
      field.focus(prevent_scroll: true)
    }
  })
}

view Retiring() {
  <div class="tiles">
    for plan in desk.roster.plans_with(desk.proposal.retiring) key plan.folded {
      count = desk.customers.count(customer => customer.plan.is_same(plan))
      <label class="tile">
        <input
          type="checkbox"
          aria-label="Retire {plan.label}"
          checked={plan.is_in(desk.proposal.retiring)}
          on.change={desk.revise(it => set_ticked(edit it.retiring, plan, checked))}
        />
        <span>{plan.label}<small>{count.with_noun("customer", "customers")}</small></span>
      </label>
    }
  </div>
  <label>
    "The reason to give customers"
    <textarea
      rows="2"
      value={desk.proposal.explanation}
      on.change={desk.revise(it => it.explanation = value)}
    ></textarea>
  </label>
}

view ScheduleFields() {
  <div class="fields">
    <DateField
      label="Notices go out"
      date={desk.schedule.notice_on}
      on.pick={desk.revise(it => it.schedule.notice_on = value)}
    />
    <label>
      "Days of notice"
      <input
        type="number"
        min="0"
        max="3650"
        value={desk.schedule.notice_days}
        on.change={desk.revise(it => it.schedule.notice_days = value)}
      />
    </label>
    <DateField
      label="Moves begin"
      date={desk.schedule.starts_on}
      on.pick={desk.revise(it => it.schedule.starts_on = value)}
    />
    <p class="hint">"The notice period ends on {long_date(desk.schedule.notice_ends_on())}."</p>
  </div>
}
