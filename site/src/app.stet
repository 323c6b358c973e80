// A page for sketching weather charts. rules/ has the weather, state/ has what the page remembers,
// and views/ draws it.
import widgets/toasts
import widgets/tooltips
import ./views/panel { Panel }
import ./views/sheet { Sheet }
import ./views/toolbar { Toolbar }

view Page() {
  <div class="app">
    <Toolbar/>
    <main><Sheet/><Panel/></main>
    <toasts.ToastList/>
    <tooltips.Tooltips/>
  </div>
}
