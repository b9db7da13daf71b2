// A card to turn toward a visitor whose language nobody at the desk recognizes.
import icons { Icon }
import widgets/dialog
import ../rules/languages { LanguageId }
import ../state/store

pub view PointingCard(on.choose: LanguageId) {
  var is_open = false
  live ids = store.directory.languages.keys().sorted_by(id => store.directory.language_name(id))

  fn choose(id: LanguageId) {
    @is_open = false
    on.choose(id)
  }

  <button class="link opener" on.click={@is_open = true}>
    <Icon name={icons.pointer}/>"Let the visitor point to it"
  </button>
  if @is_open {
    <dialog.Dialog class="pointing" aria-label="Point to your language" on.close={@is_open = false}>
      <div class="row">
        <h2>"Point to your language"</h2>
        <button class="end" on.click={@is_open = false}>"Close"</button>
      </div>
      <div class="tiles">
        for id in @ids {
          language = store.directory.languages.get(id) else continue
          <button class="plain" aria-label={language.name} on.click={choose(id)}>
            if language.is_signed {
              <Icon name={icons.hand}/>
            } else {
              <bdi>
                if language.own_name.is_empty() { "{language.name}" } else { "{language.own_name}" }
              </bdi>
            }
            <small>{language.name}</small>
          </button>
        }
      </div>
    </dialog.Dialog>
  }
}
