// Asks how long the session is, shows what would be trimmed, and adds the result to the catalog.
import icons { Icon }
import router
import widgets/dialog
import widgets/toasts
import ./catalog { Source }
import ./dial { Dial }
import ./digest
import ./editing { editor }
import ./edits
import ./inheritance
import ./offer { Cut, Minutes, Offer }
import ./outline { Block, Priority }
import ./rings
import ./shelf
import ./shorten { Shortened }
import ./summaries { Sides }
import ./totals
import ./words

pub view ShortenDialog(editor: editor, card_id: Int, on.close) {
  var minutes: Minutes? = offer.first_minutes(editor.root)
  var title = ""
  live outcome = @minutes.map(limit => Offer.of(editor.root, limit))
  live lost = (@outcome else :fits_already).no_longer_done(editor.root)
  live usual_title = "{editor.root.name} in {@minutes else 0}"

  fn add_card() {
    some(:shorter(short)) = @outcome else return
    name = if @title.is_blank() { @usual_title } else { @title.trim() }
    source = Source { title: editor.root.name, seconds: editor.timeline.seconds }
    _ = shelf.add(Block { ..short.root, name }, source: source, after: card_id)
    toasts.show("Added “{name}” to the catalog.", kind: :success)
    router.push("/")
  }

  <dialog.Dialog class="shorten" aria-label="Shorten" on.close={on.close()}>
    <form on.submit={add_card()}>
      <h2>"How long is the session?"</h2>
      <div class="length">
        <span class="input">
          <input
            inputmode="numeric"
            aria-label="Minutes"
            autofocus
            value={edit @minutes}
            on.keydown.enter.prevent={}
          />
          <span aria-hidden="true">"min"</span>
        </span>
        <input
          type="range"
          aria-label="Session length"
          min="1"
          max={offer.minutes_for(editor.timeline.seconds)}
          value={@minutes else 1}
          on.input={@minutes = Minutes.of(value)}
        />
      </div>
      <div class="preview">
        <div class="outcome" aria-live="polite">
          match @outcome {
            none => <p class="notice">"Enter a whole number of minutes."</p>
            some(:fits_already) => <p class="notice">
              "It takes {words.clock(editor.timeline.seconds)}, so it fits as it is."
            </p>
            some(:out_of_reach(shortest)) => <OutOfReach
              root={editor.root}
              shortest={shortest}
              on.accept={@minutes = value}
            />
            some(:shorter(short)) => <Result short={short} full_seconds={editor.timeline.seconds}/>
          }
        </div>
        <Cuts editor={editor} cuts={(@outcome else :fits_already).cuts(editor.root)}/>
      </div>
      if not @lost.is_empty() {
        <p class="lost" role="status"><b>"No longer done:"</b> " {@lost.join(", ")}"</p>
      }
      <footer>
        <input
          aria-label="Title of the new card"
          maxlength="60"
          placeholder={@usual_title}
          value={edit @title}
        />
        <button type="button" on.click={on.close()}>"Cancel"</button>
        <button class="primary" disabled={@outcome is not some(:shorter(_))}>
          "Add to catalog"
        </button>
      </footer>
    </form>
  </dialog.Dialog>
}

view OutOfReach(root: Block, shortest: Int, on.accept: Minutes) {
  minutes = offer.minutes_for(shortest)

  <div class="notice">
    <p>{offer.refusal_text(root, shortest)}</p>
    <button type="button" on.click={on.accept(minutes)}>
      "Try {minutes.with_noun("minute", "minutes")}"
    </button>
  </div>
}

view Result(short: Shortened, full_seconds: Int) {
  live protected = totals.protected(short.timeline)

  <Dial root={short.root} timeline={short.timeline}>
    <strong>{words.clock(short.timeline.seconds)}</strong>
    <small>"was {words.clock(full_seconds)}"</small>
  </Dial>
  if @protected.sets > 0 {
    <p class="kept">
      <Icon name={icons.lock}/>"Protected work stays: {words.clock(@protected.seconds)}"
    </p>
  }
  <Sides timeline={short.timeline}/>
}

view Cuts(editor: editor, cuts: [Cut]) {
  <div class="cuts">
    <ul aria-label="Blocks that may be trimmed">
      for cut in cuts { <CutRow editor={editor} cut={cut}/> }
    </ul>
    <p class="hint">
      if cuts.is_empty() {
        "No block has rounds to spare. To allow some trimming, lower a block's “Keep at least” in the outline."
      } else {
        "Rounds go in order of priority, and any time left over is given back. "
        "A priority that you change here is saved with the full workout too."
      }
    </p>
  </div>
}

view CutRow(editor: editor, cut: Cut) {
  live path = edits.path_to(editor.root, cut.id)

  <li class="tint-{rings.hue(editor.root, @path.map(block => block.id))}">
    <b>{cut.name}</b>
    <span class="pips" aria-hidden="true">
      for round in 0..cut.done_in_full { <i class.gone={round >= cut.done}></i> }
    </span>
    <span class="verdict" class.trimmed={cut.done < cut.done_in_full}>{verdict(cut)}</span>
    <select
      aria-label="Priority of {cut.name}"
      value={cut.priority}
      on.change={editor.change(cut.id, it => it.priority = value)}
    >
      for priority in Priority.all if priority != :protected {
        <option value={priority.name}>{priority.label}</option>
      }
    </select>
    if @path.last() is some(block)
        and digest.trimming(block, inheritance.side(edits.around(@path)).value) is some(note) {
      <small class="cycles">{note}</small>
    }
  </li>
}

fn verdict(cut: Cut) -> Text {
  if cut.done == 0 { "left out" } else { "keeps {cut.done} of {cut.done_in_full}" }
}
