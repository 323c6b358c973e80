// A page for sketching weather charts. rules/ has the weather, state/ has what the page remembers,
// and views/ draws it.
import widgets/toasts
import widgets/tooltips
import ./state/keys
import ./views/help { Help }
import ./views/panel { Panel }
import ./views/sheet { Sheet }
import ./views/toolbar { Toolbar }

view Page() {
  <div class="app" on.keydown={keys.press(event)}>
    <Toolbar/>
    <main><Sheet/><Panel/></main>
    if keys.shows_help { <Help/> }
    <toasts.ToastList/>
    <tooltips.Tooltips/>
  </div>
}
