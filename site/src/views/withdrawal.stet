// The questions before an approval is withdrawn.
import widgets/dialog
import ../desk
import ../rules/record { Record }
import ./download_buttons { DownloadRecord }

const title = "Withdraw the approval?"

// The record that the final question is about, for as long as it's being asked.
var at_stake: Record? = none
var is_confirmed = false

pub action ask_to_withdraw() {
  skip if running

  seen = copy desk.request
  record = seen.record() else return
  if desk.can_be_made_again(record) {
    detail = "The form unlocks, and this record is gone until the request is approved again."
    if not await dialog.confirm(title, detail: detail, accept: "Withdraw", is_destructive: true) {
      return
    }

    // Midnight may have passed while that was being asked.
    if desk.can_be_made_again(record) { return desk.withdraw(seen) }
  }

  if await confirm_final(record) { desk.withdraw(seen) }
}

// `dialog.confirm` has no room for a third button.
pub fn confirm_final(record: Record) -> Bool {
  @at_stake = record
  await until @at_stake is none
  @is_confirmed
}

fn answer(is_yes: Bool) {
  @is_confirmed = is_yes
  @at_stake = none
}

pub view FinalQuestion() {
  record = @at_stake else return

  <dialog.AlertDialog
    class="confirm"
    aria-labelledby="final-title"
    aria-describedby="final-detail"
    on.close={answer(false)}
  >
    <h2 id="final-title">{title}</h2>
    <p id="final-detail">
      "The form unlocks. The date for the notices has passed, so this record can’t be made again. "
      "Download it first if you may need it."
    </p>
    <div class="confirm-buttons">
      <DownloadRecord record={record} label="Download the record first"/>
      <button autofocus on.click={answer(false)}>"Cancel"</button>
      <button class="danger" on.click={answer(true)}>"Withdraw"</button>
    </div>
  </dialog.AlertDialog>
}
