// Where the customers came from, and the way to load others.
import browser
import icons { Icon }
import uploads
import widgets/dialog
import widgets/toasts
import ../customer_file { max_customers, read_customers }
import ../desk
import ../file_rows { Mistake, Refusal }
import ../phrases { describe_exception, describe_source }
import ../rules/changes { Changes, changes_from }
import ../rules/roster { Roster }
import ./download_buttons { DownloadCustomers }

const max_listed_mistakes = 20

data Refused { file_name: Text, reason: Text, mistakes: List<Mistake> = [] }

var refused: Refused? = none

pub view CustomerSource() {
  if desk.roster.source is some(source) { <p class="source">{describe_source(source)}</p> }
  <div class="row">
    <uploads.FileButton
      accept=".csv,text/csv"
      multiple={false}
      disabled={desk.is_approved}
      on.files={if value.first() is some(file) { ask_to_load(file) }}
    >
      <Icon name={icons.upload}/>"Load customers"
    </uploads.FileButton>
    <DownloadCustomers/>
  </div>
  <p class="hint">"Load a CSV file from your billing system. The download shows its columns."</p>
}

action ask_to_load(file: File) {
  skip if running

  file_name = Files.name(file)
  text = await Files.read_text(file) else {
    @refused = Refused {
      file_name,
      reason: "It couldn’t be read as UTF-8 text. Save it as CSV UTF-8.",
    }

    return
  }

  customers = read_customers(text) catch refusal {
    @refused = explain_refusal(file_name, refusal)
    return
  }

  // Another tab may have approved it while the file was being chosen.
  seen = desk.newest_request()
  if desk.is_approved {
    toasts.show("The request has been approved, so nothing was loaded.", kind: :warning)
    return
  }

  loaded = Roster(customers, source: desk.source_for(file_name))
  detail = describe_changes(changes_from(seen.draft(), loaded), seen.roster)
  if await dialog.confirm("Load {file_name}?", detail: detail, accept: "Load") {
    desk.load(seen, loaded)
  }
}

fn describe_changes(changes: Changes, before: Roster) -> Text {
  counts = "Accounts: {changes.added.with_commas()} added, {changes.removed.with_commas()} removed "
    + "and {changes.changed.with_commas()} changed."
  if changes.dropped.is_empty() { return "{counts} No exception would be dropped." }

  var text = "{counts}\n\nAn exception goes with its account, so this would drop:"
  for customer in before.customers {
    exception = changes.dropped.get(customer.account) else continue
    text.add("\n• {before.title_of(customer)} {describe_exception(exception)}")
  }

  text
}

fn explain_refusal(file_name: Str, refusal: Refusal) -> Refused {
  limits = "A file needs 1 to {max_customers.with_commas()}, under a row of column names."
  match refusal {
    :no_customers => Refused { file_name, reason: "It has no customers. {limits}" }
    :too_many_customers(count) => Refused {
      file_name,
      reason: "It has {count.with_commas()} customers. {limits}",
    }
    :mistakes(mistakes) => Refused {
      file_name,
      reason: "It has {mistakes.size.with_noun("mistake", "mistakes")}.",
      mistakes,
    }
  }
}

pub view RefusedFile() {
  shown = @refused else return
  listed = min(shown.mistakes.size, max_listed_mistakes)

  <dialog.Dialog class="refusal" aria-label="Nothing was loaded" on.close={@refused = none}>
    <div class="stack">
      <header class="row">
        <h2>"Nothing was loaded"</h2>
        <button class="ghost icon end" aria-label="Close" on.click={@refused = none}>
          <Icon name={icons.x}/>
        </button>
      </header>
      <p><b>"{shown.file_name}: "</b>{shown.reason}</p>
      if listed > 0 {
        <ul>
          for i, mistake in shown.mistakes[..listed] key i {
            column = mistake.column.map(name => ", {name}") else ""
            <li><b>"Row {mistake.row}{column}: "</b>{mistake.advice}</li>
          }
        </ul>
      }
      if shown.mistakes.size > listed {
        <p>"And {(shown.mistakes.size - listed).with_commas()} more."</p>
      }
    </div>
  </dialog.Dialog>
}
