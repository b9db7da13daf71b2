// Why a change or a sheet was refused, in the words that the page gives.

pub table Refusal   | message: Str {
  // An edit to the directory: see changes.stet.
  changed_meanwhile | "This record was changed in another tab. Close it and open it again."
  language_changed  | "One of these languages was changed in another tab. Remove it, and add it again."
  name_taken        | "There’s already a language with this name."
  in_use            | "A helper, a substitute or a request still uses this language."
  same_language     | "Choose two different languages."
  wrong_mode        | "A sign language can only be signed, and any other only spoken or read."

  // Recording, removing and Undo: see state/desk_changes.stet and state/undo.stet.
  language_gone     | "The request wasn’t recorded, because its language was removed or changed."
  already_gone      | "That was just changed in another tab, so nothing was removed."
  records_replaced  | "That can’t be undone, because the records have been replaced."

  // This tab may not act: see state/checks.stet.
  out_of_date       | "Nothing was changed, because this tab is out of date. Reload it."
  date_in_doubt     | "Nothing was changed, because today’s date hasn’t been confirmed."
  unreadable        | "Nothing was saved, because that would erase the records that couldn’t be read."
  sheet_out_of_date | "Nothing was printed, because this tab is out of date. Reload it."
  sheet_unreadable  | "Nothing was printed, because the saved records couldn’t be read."
}
