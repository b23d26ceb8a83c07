// The catalog screen, with a card for each workout.
import icons { Icon }
import uploads
import ./catalog { Card }
import ./dial { Dial }
import ./digest
import ./filing
import ./outline { Block }
import ./rings
import ./shelf
import ./timeline { Timeline }
import ./totals
import ./words

pub view CatalogScreen() {
  <title>"Rounds Within Rounds"</title>
  <header class="intro">
    <div>
      <h1>"Write it once. " <span>"Fit any session."</span></h1>
      <p>
        "Outline a workout as rounds, ladders and left-right pairs. It unrolls into a sequence "
        "that's timed to the second, and trims itself when you only have twenty minutes."
      </p>
    </div>
    <div class="row">
      <uploads.FileButton accept=".json" on.files={for file in value { filing.open_file(file) }}>
        <Icon name={icons.upload}/>"Open a file"
      </uploads.FileButton>
      <button class="primary" on.click={filing.start_new()}>
        <Icon name={icons.plus}/>"New workout"
      </button>
    </div>
  </header>
  if shelf.cards.is_empty() {
    <p class="empty">"The catalog is empty. Start a new workout, or open a file."</p>
  }
  <ul class="cards" aria-label="Catalog">
    for card in shelf.cards { <WorkoutCard card={card}/> }
  </ul>
}

view WorkoutCard(card: Card) {
  live timeline = Timeline.of(card.root)
  live done = @timeline.blocks_done()
  live kit = totals.kit(@timeline).map(equipment => equipment.label)

  <li class="workout-card">
    <div class="art">
      <Dial root={card.root} timeline={@timeline}>
        <strong>{words.clock(@timeline.seconds)}</strong>
        <small>{words.sets(totals.work(@timeline).sets)}</small>
      </Dial>
    </div>
    <h2><a href="/?card={card.id}">{card.root.name}</a></h2>
    <SourceLine card={card}/>
    <ul class="sections">
      for section in card.root.children key section.id {
        <Section root={card.root} section={section} is_done={@done.has(section.id)}/>
      }
    </ul>
    <p class="kit">
      <Icon name={icons.dumbbell}/>
      if @kit.is_empty() { "No equipment" } else { {@kit.join(", ")} }
    </p>
  </li>
}

pub view SourceLine(card: Card) {
  source = card.source else return

  <p class="source">
    <Icon name={icons.scissors}/>"Shortened from {source.title}, {words.clock(source.seconds)}"
  </p>
}

view Section(root: Block, section: Block, is_done: Bool) {
  <li class="tint-{rings.hue(root, [section.id])}" class.left-out={not is_done}>
    <span class="dot"></span>
    <span class="name">{section.name}</span>
    if section.priority == :protected {
      <span role="img" aria-label="Protected"><Icon name={icons.lock}/></span>
    }
    if section.interval is some(seconds) { <span class="interval">{words.interval(seconds)}</span> }
    <span class="count">{digest.count(section, is_done)}</span>
    if section.sides == :switching { <span class="switching">{words.switching}</span> }
  </li>
}
