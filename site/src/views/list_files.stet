// Moving the list between devices, as a file that a spreadsheet can also edit.
import browser
import icons { Icon }
import uploads
import widgets/dialog
import widgets/toasts
import ../catalog { Catalog }
import ../cooperative
import ../list_file { Unusable }
import ../published

pub view ListFiles() {
  if cooperative.has_own or cooperative.is_unreadable {
    <button class="ghost" on.click={await drop_own_list()}>
      if published.is_known { "Use the published list" } else { "Restore the sample" }
    </button>
  }
  <uploads.FileButton
    accept=".csv,text/csv"
    multiple={false}
    on.files={for file in value { open_file(file) }}
  >
    <Icon name={icons.folder_open}/>"Open a list"
  </uploads.FileButton>
  <button disabled={cooperative.list.items.is_empty()} on.click={await download()}>
    <Icon name={icons.download}/>"Download"
  </button>
}

fn download() {
  file = File([list_file.write(cooperative.list)], "bin-list.csv")
  Files.download(file)

  // It may become the only copy, so the caretaker has to hear now if it would be refused later.
  _ = await read_list(file) catch refusal {
    warning = "This download can’t be opened again as it is. {refusal.reason}"
    toasts.show(warning, kind: :warning, duration: 20s)
  }
}

fn read_list(file: File) -> Catalog {
  start = Files.slice(file, 0, list_file.max_bytes + 1)
  bytes = await Files.read_bytes(start) else fail Unusable { reason: "It couldn’t be read." }
  list_file.read(list_file.text_of(bytes))
}

action open_file(file: File) {
  queue if running

  opened = await read_list(file) catch refusal {
    toasts.show("That file can’t be used. {refusal.reason}", kind: :error, duration: 20s)
    return
  }

  if await may_replace("Use the {opened.items.size.with_noun("object", "objects")} in this file?") {
    cooperative.replace_with(opened)
  }
}

fn drop_own_list() {
  question = if published.is_known {
    "Use the published list?"
  } else {
    "Go back to the sample list?"
  }

  if await may_replace(question) { cooperative.replace_with(none) }
}

fn may_replace(question: Str) -> Bool {
  await dialog.confirm(
    question,
    detail: if cooperative.is_unreadable {
      "The saved list that can’t be read will be replaced. A download won’t keep it."
    } else {
      "The list in this browser will be replaced. To keep it, download it first."
    },
    accept: "Replace the list",
    is_destructive: true,
  )
}
