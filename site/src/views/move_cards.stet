import icons { Icon }
import text_search
import widgets/combobox
import ../desk { revise_move }
import ../phrases { describe_audience, describe_terms }
import ../rules/customers { Billing }
import ../rules/names { Feature, Name }
import ../rules/proposal { Audience, GuaranteePolicy, Move, Timing }
import ../rules/review { is_claimed }

pub view MoveCards() {
  var open_id: Int? = none

  fn add_move() {
    desk.revise(it => it.add_move())
    @open_id = desk.proposal.moves.last()?.id
  }

  <div class="stack" tabindex="-1">
    <p class="hint">"Each customer has to match exactly one move. Their order doesn’t matter."</p>
    for move in desk.proposal.moves {
      is_open = @open_id == move.id
      <MoveCard
        move={move}
        is_open={is_open}
        on.toggle={@open_id = if is_open { none } else { move.id }}
      />
    }
    <button class="add" on.click={add_move()}><Icon name={icons.plus}/>"Add a move"</button>
  </div>
}

view MoveCard(move: Move, is_open: Bool, on.toggle) {
  live claimed = desk.cases.count(case => is_claimed(desk.proposal, move, case.customer))
  live destination = desk.proposal.destination(move)?.title() else "no plan yet"

  <div class="entry" role="group" aria-label={move.title()}>
    <button class="plain move-summary" aria-expanded={is_open} on.click={on.toggle()}>
      <strong>"{move.title()} → {@destination}"</strong>
      <span class="badge">{@claimed.with_noun("customer", "customers")}</span>
      <Icon name={if is_open { icons.chevron_up } else { icons.chevron_down }}/>
      <span class="claims">{describe_audience(move.audience, desk.roster)}</span>
      <small>{describe_terms(move)}</small>
    </button>
    if is_open {
      <h3>"Who moves"</h3>
      <AudienceFields id={move.id} audience={move.audience}/>
      <h3>"Where, when and at what price"</h3>
      <TermFields move={move}/>
      <button class="ghost small danger" on.click={desk.revise(it => it.remove_move(move.id))}>
        <Icon name={icons.trash_2}/>"Remove {move.title()}"
      </button>
    }
  </div>
}

view AudienceFields(id: Int, audience: Audience) {
  live plans = desk.roster.plans_with(if audience.plan is some(plan) { [plan] } else { [] })

  <div class="fields">
    <label>
      "Current plan"
      <select
        value={audience.plan.map(plan => plan.as_in(@plans))}
        on.change={revise_move(id, it => it.audience.plan = value)}
      >
        <option value="">"Any retired plan"</option>
        for plan in @plans key plan.label { <option value={plan.label}>{plan.label}</option> }
      </select>
    </label>
    <label>
      "Billing"
      <select
        value={audience.billing}
        on.change={revise_move(id, it => it.audience.billing = value)}
      >
        <option value="">"Monthly or yearly"</option>
        for billing in Billing.all {
          <option value={billing.name}>"Only {billing.name}"</option>
        }
      </select>
    </label>
    <label>
      "Fewest seats"
      <input
        type="number"
        min="1"
        placeholder="Any"
        value={audience.min_seats}
        on.change={revise_move(id, it => it.audience.min_seats = value)}
      />
    </label>
    <label>
      "Most seats"
      <input
        type="number"
        min="1"
        placeholder="Any"
        value={audience.max_seats}
        on.change={revise_move(id, it => it.audience.max_seats = value)}
      />
    </label>
  </div>
  <FeaturePicker
    id="uses-any"
    label="Uses any of"
    chosen={audience.uses_any}
    on.pick={revise_move(id, it => it.audience.uses_any = value)}
  />
  <FeaturePicker
    id="uses-none"
    label="Uses none of"
    chosen={audience.uses_none}
    on.pick={revise_move(id, it => it.audience.uses_none = value)}
  />
}

view TermFields(move: Move) {
  <label>
    "Destination"
    <select value={move.plan_id} on.change={revise_move(move.id, it => it.plan_id = value)}>
      <option value="">"Choose a plan"</option>
      for plan in desk.proposal.plans { <option value="{plan.id}">{plan.title()}</option> }
    </select>
  </label>
  <label>
    "When they move"
    <select value={move.timing} on.change={revise_move(move.id, it => it.timing = value)}>
      for timing in Timing.all { <option value={timing.name}>{timing.label}</option> }
    </select>
  </label>
  <label>
    "If they have a price guarantee"
    <select value={move.guarantees} on.change={revise_move(move.id, it => it.guarantees = value)}>
      for policy in GuaranteePolicy.all { <option value={policy.name}>{policy.label}</option> }
    </select>
  </label>
  <div class="fields">
    <label>
      "Discount, in %"
      <input
        type="number"
        min="0"
        max="100"
        value={move.discount}
        on.change={revise_move(move.id, it => it.discount = value)}
      />
    </label>
    <label>
      "Months of discount"
      <input
        type="number"
        min="1"
        max="120"
        disabled={move.discount == 0}
        value={move.discount_months}
        on.change={revise_move(move.id, it => it.discount_months = value)}
      />
    </label>
  </div>
}

view FeaturePicker(id: HtmlName, label: Str, chosen: [Feature], on.pick: List<Feature>) {
  var search = ""
  live offered =
    desk.roster.features.filter(feature => text_search.contains(feature.label, @search))

  <div class="picker">
    <label for={id}>{label}</label>
    <combobox.MultiSelect
      id={id}
      placeholder="Add a feature"
      chosen={desk.roster.spell(chosen).map(as_option)}
      options={@offered.map(as_option)}
      on.search={@search = value}
      on.change={on.pick(value.map(option => Name(option.value)))}
    />
  </div>
}

fn as_option(feature: Feature) -> combobox.Option {
  combobox.Option { value: feature.label, label: feature.label }
}
