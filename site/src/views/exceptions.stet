import ../desk
import ../phrases { describe_exception }
import ./controls { RemoveButton }

pub view Exceptions() {
  live excepted = desk.cases.filter(case => desk.proposal.exceptions.has(case.customer.account))

  <div class="stack" tabindex="-1">
    for case in @excepted key case.customer.account {
      (customer, title) = (case.customer, desk.roster.title_of(case.customer))
      exception = desk.proposal.exceptions.get(customer.account) else continue
      <div class="entry exception">
        <p><b>{title}</b>" {describe_exception(exception)}"</p>
        <RemoveButton
          name="the exception for {title}"
          on.click={desk.revise(it => it.remove_exception(customer.account))}
        />
      </div>
    }
    <p class="hint">"To place or exempt one customer, open them from anywhere in the results."</p>
  </div>
}
