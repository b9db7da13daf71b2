// Small marks for modes and levels, which look the same on every screen.
import icons { Icon }
import ../rules/languages { Level, Mode }

pub view ModeIcon(mode: Mode) {
  match mode {
    :speaking => <Icon name={icons.message_circle}/>
    :reading => <Icon name={icons.book_open}/>
    :signing => <Icon name={icons.hand}/>
  }
}

// Three bars, like a phone's signal. They're lit by the level's class on the element round them.
pub view Bars() {
  <span class="bars" aria-hidden="true"><i></i><i></i><i></i></span>
}

pub view LevelMeter(level: Level) {
  <span class="level level-{level.name}">
    <Bars/>
    {level.label}
  </span>
}

pub view LanguageAndMode(language: Str, mode: Mode) {
  <div class="two-lines"><span>{language}</span><small>{mode.label}</small></div>
}
