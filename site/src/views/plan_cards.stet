import icons { Icon }
import ../desk { revise_plan }
import ../rules/proposal { Plan }
import ./controls { PriceField, RemoveButton, set_ticked }

pub view PlanCards() {
  <div class="stack" tabindex="-1">
    if desk.proposal.plans.is_empty() {
      <p class="muted">"Add the plans that customers can move to."</p>
    }
    for plan in desk.proposal.plans { <PlanCard plan={plan}/> }
    <button class="add" on.click={desk.revise(it => it.add_plan())}>
      <Icon name={icons.plus}/>"Add a plan"
    </button>
  </div>
}

view PlanCard(plan: Plan) {
  <div class="entry" id="plan-{plan.id}" role="group" aria-label={plan.title()}>
    <div class="plan-fields">
      <label>
        "Name"
        <input
          name="name"
          value={plan.name}
          on.change={revise_plan(plan.id, it => it.name = value.trim())}
        />
      </label>
      <PriceField price={plan.price} on.enter={revise_plan(plan.id, it => it.price = value)}/>
      <label>
        "Seat limit"
        <input
          name="seats"
          type="number"
          min="1"
          placeholder="None"
          value={plan.seat_limit}
          on.change={revise_plan(plan.id, it => it.seat_limit = value)}
        />
      </label>
      <RemoveButton name={plan.title()} on.click={desk.revise(it => it.remove_plan(plan.id))}/>
    </div>
    <div class="ticks">
      for feature in desk.roster.features_with(plan.features) key feature.folded {
        <label>
          <input
            type="checkbox"
            aria-label="{feature.label} in {plan.title()}"
            checked={feature.is_in(plan.features)}
            on.change={revise_plan(plan.id, it => set_ticked(edit it.features, feature, checked))}
          />
          {feature.label}
        </label>
      }
    </div>
  </div>
}
