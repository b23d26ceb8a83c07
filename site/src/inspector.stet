// The settings of the selected block. Each is saved as its field is left or Enter is pressed.
import router
import ./block_tools { BlockTools }
import ./editing { editor }
import ./edits
import ./inherited_settings { Timing, Trimming }
import ./presses { SteadyPresses }
import ./work_settings { ExerciseAmount, ExerciseNeeds, GroupRounds, LadderFields }

pub view Inspector(editor: editor) {
  var is_typing = false
  live block = editor.selected
  live path = edits.path_to(editor.root, @block.id)
  live around = edits.around(@path).list()

  // Back, a reload and closing the tab take a field away without its being left.
  task guard_entry {
    run while @is_typing

    await router.ask_before_leaving("Leave without saving what you've typed?")
  }

  fn rename(name: Str) {
    if not name.is_blank() { editor.change_selected(it => it.name = name.trim()) }
  }

  <section
    class="panel inspector"
    class.for-block={not editor.is_root_selected}
    aria-label="Settings"
    on.input={@is_typing = true}
    on.change={@is_typing = false}
    on.focusout={@is_typing = false}
  >
    <SteadyPresses is_typing={@is_typing}/>
    <div class="top">
      <input
        class="name"
        aria-label="Name"
        maxlength="60"
        value={@block.name}
        on.change={rename(value)}
      />
      <button class="done" on.click={editor.select(editor.root.id)}>"Done"</button>
    </div>
    if editor.is_root_selected {
      <Timing editor={editor} around={@around}/>
      <Guide/>
    } else {
      <BlockTools editor={editor}/>
      if @block.kind is :exercise(exercise) {
        <ExerciseAmount editor={editor} around={@around} exercise={exercise}/>
      } else {
        <GroupRounds editor={editor} around={@around}/>
      }
      if @block.rounds > 1 { <LadderFields editor={editor}/> }
      <Timing editor={editor} around={@around}/>
      if @block.kind is :exercise(exercise) { <ExerciseNeeds editor={editor} exercise={exercise}/> }
      <Trimming editor={editor} around={@around}/>
    }
  </section>
}

view Guide() {
  <ul class="guide">
    <li><b>"Select a block"</b> " to set its rounds, ladder and sides. Drag it to move it."</li>
    <li><b>"Pace and rest pass down"</b> " the outline, until a block sets its own."</li>
    <li><b>"Rests never stack."</b> " When blocks end together, only the longest is taken."</li>
    <li>
      <b>"Priorities"</b>
      " decide which rounds go first in a shorter version. Protected blocks stay whole."
    </li>
  </ul>
}
