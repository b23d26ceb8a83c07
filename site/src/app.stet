// The frame of the page, which shows either the catalog or one workout.
import icons { Icon }
import widgets/toasts
import widgets/tooltips
import ./cards { CatalogScreen }
import ./device { BrowserDevice, Device }
import ./shelf
import ./workout { WorkoutScreen }

with Device = BrowserDevice {}

// The open card is in the query string, so that any static host can serve every address.
view Page(card: Int? = none) at "/" {
  task start_at_the_top {
    restart on card

    Window.scroll_to("top")
  }

  <header class="top-bar" id="top">
    <a class="logo" href="/"><img src="/icon.svg" alt=""/>"Rounds Within Rounds"</a>
    if card is not none {
      <a class="button ghost" href="/"><Icon name={icons.layout_grid}/>"Catalog"</a>
    }
  </header>
  <SavingWarnings/>
  <main>
    if card is none {
      <CatalogScreen/>
    } else if shelf.cards.first_where(it => it.id == card) is some(found) {
      <WorkoutScreen key={found.id} card={found}/>
    } else {
      <p class="empty">"That workout isn't in this browser's catalog."</p>
    }
  </main>
  <toasts.ToastList/>
  <tooltips.Tooltips/>
}

view SavingWarnings() {
  <div class="warnings">
    if shelf.is_unreadable {
      <p class="alert warning" role="alert">
        "The catalog that this browser had saved couldn't be read, so the samples are in its place."
      </p>
    }
    if shelf.has_save_failed {
      <p class="alert danger" role="alert">
        "This browser couldn't save your changes. Download the workout to keep it."
      </p>
    }
  </div>
}
