// The page: the canvas, with its words and controls laid over it.
import browser
import widgets/dialog
import widgets/toasts
import widgets/tooltips
import ./controls { Controls }
import ./hills
import ./planning/plans { stone_for }
import ./rules/pieces { stone_in }
import ./rules/town { Town }
import ./stage { Stage }
import ./world { World }

// No control throws away a drawn slope without a yes.
claim before stage.start_on(_) {
  dialog.confirm returned true or hills.is_drawn returned false
}

fn caption(world: World) -> Text {
  growth = world.growth
  uses_keys = world.pointer is some(:steering(_))
  if not growth.is_founded() {
    if uses_keys {
      return "Arrows move, Shift and arrows draw, and Enter settles the first family."
    }

    return "Drag to draw a slope. Then tap where the first family settles."
  }

  if world.outline() is some(plan) {
    is_raise = world.pointed_request() is some(:raise(_))
    project = if is_raise { "Raising the bell tower" } else { "A {world.choice.noun} here" }
    return "{project} would take {stone_for(plan).with_commas()} blocks."
  }

  if world.pointed_claim() is some(pointed) { return pointed.describe(growth) }
  if world.pace == :rewind { return "The stone is going back to the quarry." }
  if growth.is_finished {
    return "The town is finished. Rewind it, and it will grow another way."
  }

  if world.choice != :family {
    if uses_keys {
      return "Arrows point, + and − zoom, and Enter orders a {world.choice.noun}."
    }

    return "Tap where the {world.choice.noun} should go."
  }

  if uses_keys {
    return "Arrows point, + and − zoom, and Enter invites a family."
  }

  "Point at a house to see its claims. Tap to invite a family."
}

view Page() {
  <main class="light" on.keydown={controls.press(event)}>
    <Stage/>
    <header on.mount={stage.set_panel(element)}>
      <h1>"Hill Town Courtesy"</h1>
      if stage.has_gpu == false {
        <p role="alert">"This page needs a browser with WebGPU."</p>
      } else {
        <p class="caption">{caption(stage.world)}</p>
        <Ledger town={stage.world.growth.town}/>
      }
    </header>
    if stage.has_gpu != false { <Controls/> }
    <toasts.ToastList/>
    <tooltips.Tooltips/>
    <dialog.ConfirmDialog/>
  </main>
}

view Ledger(town: Town) {
  pieces = town.layout.pieces.values()

  <dl class="ledger">
    <div><dt>"Families"</dt><dd>"{town.families}"</dd></div>
    <div><dt>"Rooms"</dt><dd>"{pieces.count(piece => piece is :room(_))}"</dd></div>
    <div><dt>"Stone in town"</dt><dd>{pieces.sum(stone_in).with_commas()}</dd></div>
    <div><dt>"In the quarry"</dt><dd>{Int(town.quarry).with_commas()}</dd></div>
  </dl>
}
