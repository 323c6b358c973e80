// A page for sketching weather charts. rules/ has the weather, state/ has what the page remembers,
// and views/ draws it.
import ./views/sheet { Sheet }

view Page() {
  <div class="app">
    <main><Sheet/></main>
  </div>
}
