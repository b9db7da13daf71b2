// The request that's being taken. It outlasts a visit to another screen, so that the supervisor can
// correct a helper's record and come back to it.
import ../rules/draft { Draft }
import ../rules/languages { Language, LanguageId }
import ./clock
import ./store

pub var draft = first_draft()

pub live language: Language? = if @draft.language is some(id) {
  store.directory.languages.get(id)
} else {
  none
}

pub live request = @draft.request(clock.now)

// The sample opens on a relay, to show what the page is for.
fn first_draft() -> Draft {
  if not store.is_sample { return Draft {} }
  Draft { language: store.directory.language_named("Tigrinya"), topic: :housing }
}

pub fn set(take changed: Draft) { @draft = changed }

// A sign language can't be spoken or read, so the mode may have to follow.
pub fn choose_language(id: LanguageId?) {
  @draft.language = id
  modes = @language?.modes() else return
  if not modes.has(@draft.mode) { @draft.mode = modes[0] }
}
