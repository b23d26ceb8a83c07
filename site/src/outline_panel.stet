// The outline as a tree, in which blocks are selected, dragged and added.
import icons { Icon }
import extra/tree_view
import extra/tree_view/movable
import extra/viewers/trees
import ./add_bar { AddBar }
import ./digest
import ./editing { editor }
import ./edits { Place }
import ./inheritance
import ./outline { Block, Id }
import ./rings
import ./words

pub fn tree_of(root: Block) -> trees.Tree { trees.from_items(root.children.map(item_of)) }

fn item_of(block: Block) -> trees.Item {
  trees.Item {
    id: "{block.id}",
    label: block.name,
    children: block.children.map(child => item_of(child)),
    is_branch: not block.is_exercise(),
    starts_open: true,
  }
}

fn id_of(text: Str) -> Id { text.to_int() else panic("a row's id is its block's") }

pub fn place_of(move: movable.Move, root: Block) -> Place {
  Place {
    parent: move.parent.map(id => id_of(id)) else root.id,
    before: move.before.map(id => id_of(id)),
  }
}

pub view OutlinePanel(editor: editor) {
  live content = tree_of(editor.root)
  live seconds = digest.seconds_by_block(editor.timeline)
  live selected: Text? = if editor.is_root_selected { none } else { "{editor.selected.id}" }
  live tree = tree_view.tree(
    @content,
    selected: @selected,
    selects_branches: true,
    on.select: editor.select(id_of(value)),
  )

  <section class="panel outline">
    <div class="panel-title">
      <h2>"Outline"</h2>
      <button
        class="ghost small"
        aria-pressed={editor.is_root_selected}
        on.click={editor.select(editor.root.id)}
      >
        <Icon name={icons.settings_2}/>"Whole workout"
      </button>
    </div>
    if editor.root.children.is_empty() {
      <p class="empty">"Start with an exercise, or with a block of rounds to put some in."</p>
    } else {
      <movable.Movable
        tree={@tree}
        label="Outline"
        class="blocks"
        on.move={editor.move(id_of(value.id), place_of(value, editor.root))}
      >
        view text(row) {
          <BlockRow
            editor={editor}
            id={id_of(row.id)}
            seconds={@seconds.get(id_of(row.id)) else 0}
          />
        }
      </movable.Movable>
    }
    <AddBar editor={editor}/>
  </section>
}

view BlockRow(editor: editor, id: Id, seconds: Int) {
  path = edits.path_to(editor.root, id)
  block = path.last() else return
  tags = digest.tags(block, inheritance.side(edits.around(path)).value, editor.timeline)

  <span
    class="block tint-{rings.hue(editor.root, path.map(it => it.id))}"
    class.group={not block.is_exercise()}
    class.left-out={block.rounds == 0}
  >
    <span class="dot"></span>
    <span class="words">
      <span class="title">
        <span class="name">{block.name}</span>
        if block.priority == :protected {
          <span class="lock" role="img" aria-label="Protected"><Icon name={icons.lock}/></span>
        }
        if editor.late_rounds.any(late => late.lap.id == id) {
          <span class="badge warning" role="img" aria-label="Runs over">
            <Icon name={icons.triangle_alert}/><span class="wide-only">"runs over"</span>
          </span>
        }
      </span>
      " "
      <span class="tags">
        for at, tag in tags key at {
          <span>
            {tag} if at + 1 < tags.size { " ·" }
          </span> " "
        }
      </span>
    </span>
    " "
    <span class="time">{words.clock(seconds)}</span>
  </span>
}
