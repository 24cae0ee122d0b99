import widgets/tabs
import ../desk
import ../viewing { Tab }
import ./approval { Approval }
import ./approved_record { ApprovedRecord }
import ./customer_table { CustomerTable }
import ./dry_run { DryRun }
import ./findings { Gaps }
import ./notice_cards { DraftNotices }
import ./timeline { Timeline }

pub view Results() {
  <div class="results" id="results-top">
    <tabs.Tabs
      id="results"
      aria-label="Results"
      items={Tab.all}
      selected={viewing.tab}
      on.select={viewing.show(value)}
    >
      view label(tab) { {tab.label} }
    </tabs.Tabs>
    <tabs.Panel id="results" class="panel">
      if desk.cases.is_empty() {
        <p class="empty">"Tick a plan to retire, and its customers will appear here."</p>
      } else {
        match viewing.tab {
          :dry_run => <DryRun/>
          :customers => <CustomerTable/>
          :timeline => <Timeline/>
          :notices => <DraftNotices/>
          :approval => if desk.record is some(record) {
            <ApprovedRecord record={record}/>
          } else {
            <Approval/>
          }
        }
        if not desk.is_approved { <Gaps/> }
      }
    </tabs.Panel>
  </div>
}
