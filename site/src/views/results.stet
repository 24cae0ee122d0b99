import widgets/tabs
import ../desk
import ../rules/calendar { long_date }
import ../viewing { Tab }
import ./approval { Approval }
import ./approved_record { ApprovedRecord }
import ./customer_table { CustomerTable }
import ./dry_run { DryRun }
import ./findings { Gaps }
import ./notice_cards { DraftNotices }
import ./timeline { Timeline }

pub view Results() {
  <div class="results" id="results-top">
    <tabs.Tabs
      id="results"
      aria-label="Results"
      items={Tab.all}
      selected={viewing.tab}
      on.select={viewing.show(value)}
    >
      view label(tab) { {tab.label} }
    </tabs.Tabs>
    <tabs.Panel id="results" class="panel">
      if desk.lapsed_signature is some(signature) {
        <p class="alert warning">
          "{signature.name}’s approval of {long_date(signature.signed_on)} no longer holds, since "
          "today’s rules refuse this request. It’s a draft again."
        </p>
      }
      if desk.proposal.retiring.is_empty() {
        <p class="empty">"Tick a plan to retire, and its customers will appear here."</p>
      } else if desk.cases.is_empty() {
        <p class="empty">"Tick a plan that has customers, and they’ll appear here."</p>
        <Gaps/>
      } else {
        match viewing.tab {
          :dry_run => <DryRun/>
          :customers => <CustomerTable/>
          :timeline => <Timeline/>
          :notices => <DraftNotices/>
          :approval => if desk.record is some(record) {
            <ApprovedRecord record={record}/>
          } else {
            <Approval/>
          }
        }
        if not desk.is_approved { <Gaps/> }
      }
    </tabs.Panel>
  </div>
}
