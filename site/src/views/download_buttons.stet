// The button for each file that the page saves, and what that file is called.
import browser
import icons { Icon }
import ../customer_file { customers_as_csv }
import ../desk
import ../downloads/letters_file { all_letters }
import ../downloads/list_file { list_as_csv }
import ../downloads/record_file { record_as_text }
import ../rules/record { Record }

pub view DownloadCustomers() {
  <button on.click={download(customers_as_csv(desk.customers), "customers.csv")}>
    <Icon name={icons.download}/>"Download the customers"
  </button>
}

pub view DownloadList(record: Record) {
  <button class="primary" on.click={download(list_as_csv(record), "migration-list.csv")}>
    <Icon name={icons.download}/>"Download the list"
  </button>
}

pub view DownloadLetters(record: Record) {
  <button on.click={download(all_letters(record), "letters.txt")}>
    <Icon name={icons.mails}/>"Download the letters"
  </button>
}

pub view DownloadRecord(record: Record, label: Str = "Download the record") {
  <button on.click={download(record_as_text(record), "record.txt")}>
    <Icon name={icons.file_text}/>{label}
  </button>
}

fn download(text: Text, file_name: Str) { Files.download(File([text], file_name)) }
