// A copy of the club in a file, to keep it safe or to take it to another device.
import browser
import json
import uploads
import widgets/dialog
import widgets/toasts
import ../club { SavedClub }
import ../notebook

pub fn download() {
  Files.download(File([json.encode(notebook.club.saved())], "freezer-meal-swap.json"))
}

pub view OpenButton() {
  <uploads.FileButton
    class="link"
    accept=".json,application/json"
    multiple={false}
    on.files={for file in value { open(file) }}
  >
    "Open a backup"
  </uploads.FileButton>
}

action open(file: File) {
  queue if running

  text = await Files.read_text(file) else ""
  saved = json.try_decode<SavedClub>(text)?.open() else {
    toasts.show("That file isn't a Freezer Meal Swap backup, so nothing has changed.", kind: :error)
    return
  }

  detail = "It has {saved.cooks.size.with_noun("cook", "cooks")}. The club that's here now will be erased, with any past months."
  if notebook.is_blank {
    notebook.fill_if_empty(saved)
  } else if await dialog.confirm(
    "Open this backup?",
    detail: detail,
    accept: "Replace the club",
    is_destructive: true,
  ) {
    notebook.replace_club(saved)
  }
}
