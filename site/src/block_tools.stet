// The buttons that move, copy, wrap and delete the selected block.
import icons { Icon }
import extra/tree_view/movable
import ./editing { editor }
import ./icon_button { IconButton }
import ./outline_panel { place_of, tree_of }

pub view BlockTools(editor: editor) {
  <div class="block-tools" role="group" aria-label="Arrange">
    <MoveButton editor={editor} step={:up} label="Move up">
      <Icon name={icons.arrow_up}/>
    </MoveButton>
    <MoveButton editor={editor} step={:down} label="Move down">
      <Icon name={icons.arrow_down}/>
    </MoveButton>
    <MoveButton editor={editor} step={:outward} label="Move out of its block">
      <Icon name={icons.arrow_left_to_line}/>
    </MoveButton>
    <MoveButton editor={editor} step={:inward} label="Move into the block above">
      <Icon name={icons.arrow_right_to_line}/>
    </MoveButton>
    <IconButton label="Wrap in rounds" on.click={editor.wrap_selected()}>
      <Icon name={icons.repeat}/>
    </IconButton>
    <IconButton label="Duplicate block" on.click={editor.duplicate_selected()}>
      <Icon name={icons.copy_plus}/>
    </IconButton>
    <IconButton label="Delete block" on.click={editor.remove_selected()}>
      <Icon name={icons.trash}/>
    </IconButton>
  </div>
}

view MoveButton(editor: editor, step: movable.Step, label: Str, children: view()) {
  live next = movable.move_by(tree_of(editor.root), "{editor.selected.id}", step)

  fn press() {
    move = @next else return
    editor.move(editor.selected.id, place_of(move, editor.root))
  }

  <IconButton label={label} disabled={@next is none} on.click={press()}>children()</IconButton>
}
