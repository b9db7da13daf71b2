// The frame of the page.
import icons { Icon }
import site
import widgets/toasts
import widgets/tooltips
import ./find/screen { FindScreen }

const config = site.Config { base: "./" }

view Page() {
  <div class="shell">
    <header>
      <a class="brand" href="#find"><Icon name={icons.languages}/>"Interpreter Directory"</a>
    </header>
    <main class="flow"><FindScreen/></main>
    <toasts.ToastList/>
    <tooltips.Tooltips/>
  </div>
}
