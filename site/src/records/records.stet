// The records as a whole: backing them up, restoring them, and leaving the sample behind.
import browser
import icons { Icon }
import json
import router
import time
import uploads
import widgets/dialog
import widgets/menus
import widgets/toasts
import ../parts/refusals
import ../parts/words
import ../rules/desk { Desk }
import ../rules/ticks { Day }
import ../sample/branch
import ../sample/catalog
import ../state/checks
import ../state/clock
import ../state/form
import ../state/store { Saved }
import ./backup { Fault }

fn download_backup() {
  name = "interpreter-directory-{time.Date.from_day_number(clock.today)}.json"

  // Records that can't be read are given as they are, so that someone can mend them.
  text = if store.check_readable() { json.encode(store.saved) } else { store.saved_text() else "" }
  Files.download(File([text], name))
}

fn summary(desk: Desk) -> Text {
  helpers = desk.directory.helpers.size.with_noun("helper", "helpers")
  bookings = desk.bookings.size.with_noun("booking", "bookings")
  "{helpers}, {bookings} and {desk.unmet.size.with_noun("unmet request", "unmet requests")}"
}

// Returns false if that's refused, or the supervisor thought better of it.
fn replace_with(next: Saved, question: Str) -> Bool {
  {
    checks.before_asking_to_replace()
    if not await may_erase(question) { return false }
    checks.before_replacing()
  } catch refusal {
    refusals.show(refusal)
    return false
  }

  store.replace_all(next)
  form.start_over()
  true
}

fn may_erase(question: Str) -> Bool {
  detail = if store.check_readable() {
    "This erases the {summary(store.desk)} that are here now."
  } else {
    "This erases the saved records that couldn’t be read. To keep a copy, download a backup first."
  }

  await dialog.confirm(question, detail: detail, accept: "Erase and continue", is_destructive: true)
}

action start_empty() {
  skip if running

  empty = Saved { desk: Desk(catalog.new_directory()), is_sample: false }
  if await replace_with(empty, "Start an empty directory?") { router.push("#helpers") }
}

action load_sample() {
  skip if running

  _ = await replace_with(
    Saved { desk: branch.sample_desk(clock.today), is_sample: true },
    "Load the sample branch?",
  )
}

fn explain(fault: Fault) -> Text {
  match fault {
    :not_a_backup => "That file isn’t a backup from this page"
    :unlisted(id) => "That backup names a language that it doesn’t list (number {Int(id)})"
  }
}

action restore(file: File) {
  skip if running

  saved = backup.read(await Files.read_text(file) else "") catch fault {
    toasts.show("{explain(fault)}, so nothing was changed.", kind: :error)
    return
  }

  if await replace_with(saved, "Restore {summary(saved.desk)}?") {
    toasts.show("The backup was restored.", kind: :success)
  }
}

pub view RecordsMenu() {
  <menus.Popover
    class="ghost icon"
    aria-label="Records and backups"
    popup_label="Records and backups"
  >
    view label() { <Icon name={icons.archive}/> }
    <div class="stack">
      <p class="muted">
        "Everything is kept in this browser alone. A backup includes confidential notes, so store it with care."
      </p>
      <button on.click={download_backup()}><Icon name={icons.download}/>"Download a backup"</button>
      <uploads.FileButton
        accept=".json,application/json"
        multiple={false}
        on.files={if value.first() is some(file) { restore(file) }}
      >
        <Icon name={icons.upload}/>"Restore a backup"
      </uploads.FileButton>
      <button class="ghost" on.click={load_sample()}>"Load the sample branch"</button>
      <button class="ghost danger" on.click={start_empty()}>"Start an empty directory"</button>
    </div>
  </menus.Popover>
}

pub view RecordsNotice() {
  task guard_reload {
    run while store.has_unsaved_changes

    await router.ask_before_leaving("Leave without saving your latest changes?")
  }

  if clock.is_in_doubt { <DateQuestion day={clock.today}/> }
  if store.is_out_of_date {
    <p class="alert danger" role="alert">
      "This tab is out of date, because another tab has saved. Reload it. This tab’s own unsaved changes will then be lost. Until then it can’t print a sheet or change a record, but you can download a backup."
    </p>
  } else if store.is_unreadable {
    <p class="alert danger" role="alert">
      "The saved records couldn’t be read, so this is the sample branch, and no change can be saved. Restore a backup to get yours back."
    </p>
  } else if store.has_unsaved_changes {
    <p class="alert danger" role="alert">
      "Your latest changes aren’t saved, because this browser’s storage is full or blocked. Download a backup before you close this tab."
    </p>
  } else if store.is_sample and not clock.is_in_doubt {
    <p class="sample">
      "This is a sample branch, and everyone in it is made up. "
      <button class="link" on.click={start_empty()}>"Start your own directory"</button>
    </p>
  }
}

view DateQuestion(day: Day) {
  <div class="alert warning date-question" role="alert">
    <p>
      <strong>"Is today {words.date_with_year(day)}?"</strong>
      " That’s over four weeks after this page was last open. If it’s wrong, correct the date on this device. If it’s right, visits over four weeks old will be erased. Meanwhile nothing can be changed, but you can download a backup."
    </p>
    <button on.click={clock.accept_date(day)}>"Yes, the date is right"</button>
  </div>
}
