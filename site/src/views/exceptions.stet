import ../desk
import ../phrases { describe_exception }
import ./controls { RemoveButton }

pub view Exceptions() {
  live excepted = desk.cases.filter(case => desk.proposal.exceptions.has(case.customer.account))

  <div class="stack" tabindex="-1">
    for case in @excepted key case.customer.account {
      customer = case.customer
      exception = desk.proposal.exceptions.get(customer.account) else continue
      <div class="entry exception">
        <p><b>{customer.name}</b>" {describe_exception(exception)}"</p>
        <RemoveButton
          name="the exception for {customer.name}"
          on.click={desk.revise(it => it.remove_exception(customer.account))}
        />
      </div>
    }
    <p class="hint">"To place or exempt one customer, open them from anywhere in the results."</p>
  </div>
}
