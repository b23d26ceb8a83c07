// The frame of the page.
import ./cards { CatalogScreen }

view Page() {
  <header class="top-bar">
    <a class="logo" href="/"><img src="/icon.svg" alt=""/>"Rounds Within Rounds"</a>
  </header>
  <main><CatalogScreen/></main>
}
