// The state of the open workout: which block is selected, and what can be undone.
import extra/undo
import widgets/toasts
import ./catalog { Card }
import ./edits { Place }
import ./limits
import ./outline { Block, Exercise, Id }
import ./overruns
import ./shelf
import ./timeline { Timeline }

pub helper editor(card: Card) {
  var chosen = card.root.id
  var history = undo.History<Block>.new(max_steps: 200)
  var last_saved = card.root

  pub live root = card.root
  pub live timeline = Timeline.of(@root)
  pub live late_rounds = overruns.of(@timeline)

  // The selection falls back to the whole workout when its block has gone.
  pub live selected = edits.find(@root, @chosen) else @root
  pub live is_root_selected = @selected.id == @root.id

  // Once another tab has changed this card, going back would erase that tab's work.
  live is_history_current = @last_saved == @root
  pub live can_undo = @is_history_current and @history.can_undo()
  pub live can_redo = @is_history_current and @history.can_redo()

  pub fn select(id: Id) { @chosen = id }

  // A tab that was asleep may have missed another's edits, and only learns of them as it saves.
  fn save(root: Block) -> ignorable Bool {
    if not shelf.replace_root(card.id, @root, root) {
      @history.clear()
      toasts.show("Another tab had changed this workout. Try that edit again.", kind: :warning)
      return false
    }

    @last_saved = root
    true
  }

  // Keeps a new version of the outline as one step, unless it's over a limit.
  fn keep(root: Block) -> ignorable Bool {
    if root == @root { return true }
    if limits.problem(root) is some(problem) {
      toasts.show(problem.message, kind: :warning)
      return false
    }

    if not @is_history_current { @history.clear() }
    @history.record(@root)
    save(root)
  }

  pub fn change(id: Id, make_change: fn(edit Block)) {
    var next = copy @root
    edits.change(edit next, id, make_change)
    keep(next)
  }

  pub fn change_selected(make_change: fn(edit Block)) { change(@selected.id, make_change) }

  pub fn change_exercise(make_change: fn(edit Exercise)) {
    change_selected(block => if edit block.kind is :exercise(exercise) {
      make_change(edit exercise)
    })
  }

  pub fn add(block: Block) {
    var next = copy @root
    id = edits.add(edit next, edits.place_for(@root, @selected.id), block)
    if keep(next) { select(id) }
  }

  pub fn move(id: Id, place: Place) {
    var next = copy @root
    edits.move(edit next, id, place)
    keep(next)
  }

  pub fn duplicate_selected() {
    var next = copy @root
    id = edits.duplicate(edit next, @selected.id)
    if keep(next) { select(id) }
  }

  pub fn wrap_selected() {
    var next = copy @root
    id = edits.wrap(edit next, @selected.id)
    if keep(next) { select(id) }
  }

  pub fn remove_selected() {
    var next = copy @root
    edits.remove(edit next, @selected.id)
    keep(next)
  }

  pub fn go_back() {
    var next = copy @root
    if @can_undo and @history.undo(edit next) { save(next) }
  }

  pub fn go_forward() {
    var next = copy @root
    if @can_redo and @history.redo(edit next) { save(next) }
  }
}
