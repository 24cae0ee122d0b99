import extra/panes { Pane, Panes }
import widgets/dialog
import widgets/toasts
import widgets/tooltips
import ./desk
import ./rules/request { Request }
import ./viewing
import ./views/customer_sheet { CustomerSheet }
import ./views/customer_source { RefusedFile }
import ./views/masthead { Masthead }
import ./views/proposal_form { ProposalForm }
import ./views/results { Results }
import ./views/withdrawal { FinalQuestion, confirm_final }

// Neither of these can be undone, so the page always asks first.
claim before desk.start_over(_, _) { dialog.confirm returned true }
claim before desk.withdraw(_) { dialog.confirm returned true or confirm_final returned true }
claim before Request.start_over(_, _, _) { dialog.confirm returned true }
claim before Request.withdraw(_, _) { dialog.confirm returned true or confirm_final returned true }

// The usual question will do only for a record that was found to have a way back.
claim before Request.withdraw(_, _) {
  desk.can_be_made_again returned true or confirm_final returned true
}

// A load can drop exceptions, so it's asked about too.
claim before Request.load(_, _, _) { dialog.confirm returned true }

// This is the one place that gives a signature its date, and says what its signer saw.
claim never uses Request.sign except [desk.sign]

const layout = [
  Pane { label: "Form", size: 450, least: 360 },
  Pane { label: "Results", least: 560 },
]

view Page() {
  <div
    class="app"
    class.form-in-front={viewing.is_form_in_front}
    on.mount={viewing.follow_printing()}
  >
    <Masthead/>
    <main>
      <Panes panes={layout}>
        view pane(index) {
          if index == 0 { <ProposalForm/> } else { <Results/> }
        }
      </Panes>
    </main>
    <nav class="sides segmented" aria-label="Show">
      <button aria-pressed={viewing.is_form_in_front} on.click={viewing.show_form()}>
        "Edit the form"
      </button>
      <button aria-pressed={not viewing.is_form_in_front} on.click={viewing.show(viewing.tab)}>
        "See the results"
      </button>
    </nav>
    <CustomerSheet/>
    <RefusedFile/>
    <FinalQuestion/>
    <dialog.ConfirmDialog/>
    <toasts.ToastList/>
    <tooltips.Tooltips delay={100ms}/>
  </div>
}
