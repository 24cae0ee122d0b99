import icons { Icon }
import widgets/dialog
import ../desk
import ../explanations { explain_fault }
import ../phrases { name_features }
import ../rules/calendar { short_date }
import ../rules/customers { Customer }
import ../rules/money { dollars }
import ../rules/review { Case }
import ../rules/wording { letter }
import ../viewing
import ./decision { Decision }

pub view CustomerLink(account: Str, name: Str) {
  <button class="link customer-link" on.click={viewing.open_customer(account)}>
    {desk.roster.title(name, account)}
  </button>
}

pub view CustomerSheet() {
  live shown = desk.cases.first_where(it => it.customer.account == viewing.account)

  // Another tab can take the customer's plan out of the request.
  task close_if_gone {
    run while viewing.account is not none and @shown is none

    viewing.close_customer()
  }

  case = @shown else return
  title = desk.roster.title_of(case.customer)

  <dialog.Sheet
    side={:right}
    class="customer"
    aria-label={title}
    on.close={viewing.close_customer()}
  >
    <div class="stack">
      <header class="row">
        <h2>{title}</h2>
        <button class="ghost icon end" aria-label="Close" on.click={viewing.close_customer()}>
          <Icon name={icons.x}/>
        </button>
      </header>
      <Facts customer={case.customer}/>
      <Verdict case={case}/>
      if not desk.is_approved { <Decision customer={case.customer}/> }
      if case.outcome is :moved(migration) {
        <h3>"Their notice"</h3>
        <p class="letter">
          {letter(migration, desk.proposal.explanation, desk.proposal.letter_names)}
        </p>
      }
    </div>
  </dialog.Sheet>
}

view Facts(customer: Customer) {
  <dl class="facts">
    <div><dt>"Plan"</dt><dd>{customer.plan.label}</dd></div>
    <div><dt>"Pays"</dt><dd>"{dollars(customer.price)} a month"</dd></div>
    <div><dt>"Seats"</dt><dd>"{customer.seats}"</dd></div>
    <div>
      <dt>"Renews {customer.billing.name} from"</dt><dd>{short_date(customer.renews_on)}</dd>
    </div>
    if customer.paid_through(desk.schedule.notice_ends_on()) is some(last_day) {
      <div><dt>"Paid through"</dt><dd>{short_date(last_day)}</dd></div>
    }
    <div>
      <dt>"Guaranteed through"</dt>
      <dd>{customer.guaranteed_through.map(short_date) else "No guarantee"}</dd>
    </div>
    <div>
      <dt>"Uses"</dt>
      <dd>
        if customer.features.is_empty() {
          "Only the basics"
        } else {
          {name_features(customer.features, "and")}
        }
      </dd>
    </div>
  </dl>
}

view Verdict(case: Case) {
  faults = case.faults(desk.schedule)

  <div class="verdict" role="status">
    for fault in faults {
      <p class="alert danger">
        <span><b>"{fault.label}. "</b>{explain_fault(case, fault, desk.schedule)}</span>
      </p>
    }
    if case.outcome is :exempt(reason) {
      <p class="alert">
        <span><b>"Exempt, and stays on {case.customer.plan.label}. "</b>{reason}</span>
      </p>
    } else if case.outcome is :moved(migration) and faults.is_empty() {
      <p class="alert success">
        "Moves to {migration.plan.title()} on {short_date(migration.moves_on)}."
      </p>
    }
  </div>
}
