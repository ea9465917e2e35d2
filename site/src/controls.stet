// The toolbar, and the keys that do the same things.
import icons { Icon }
import widgets/dialog
import widgets/shortcuts
import ./hills { Hill }
import ./stage
import ./world { Choice, Pace }

table Tool   | label: Str            | keys: Str | icon: icons.Drawing {
  rewind     | "Rewind"              | "r"       | icons.rewind
  pause      | "Pause"               | "p"       | icons.pause
  build      | "Build"               | "b"       | icons.play
  hurry      | "Hurry"               | "h"       | icons.fast_forward
  claims     | "Show all claims"     | "c"       | icons.sun
  follow     | "Show the whole town" | "0"       | icons.scan
  start_over | "Start over"          | "n"       | icons.rotate_ccw
}

table pace_of(tool: Tool) -> Pace? {
  :rewind => Pace.rewind
  :pause  => Pace.pause
  :build  => Pace.build
  :hurry  => Pace.hurry
  else    => none
}

table key_for(choice: Choice) -> Str {
  :family => "1"
  :piazza => "2"
  :tower  => "3"
}

type Command = choose(Choice) | apply(Tool)

var listener = shortcuts.Listener()

pub fn press(event: KeyEvent) {
  if not stage.world.growth.is_founded() { return }
  choices = Choice.all.map(choice => shortcuts.Command {
    id: Command.choose(choice),
    label: choice.label,
    keys: key_for(choice),
  })

  tools = Tool.all.map(tool => shortcuts.Command {
    id: Command.apply(tool),
    label: tool.label,
    keys: tool.keys,
  })

  command = @listener.press(event, choices + tools) else return
  match command {
    :choose(choice) => stage.choose(choice)
    :apply(tool) => if not is_held_down(tool, event) { apply(tool) }
  }
}

// A second press of Rewind takes the town down, so a key's repeats mustn't count as one.
fn is_held_down(tool: Tool, event: KeyEvent) -> Bool { tool == :rewind and event.repeat }

fn apply(tool: Tool) {
  match tool {
    :claims => stage.toggle_claims()
    :follow => stage.follow_town()
    :start_over => start_over()
    else => if pace_of(tool) is some(pace) { stage.set_pace(pace) }
  }
}

action start_over() {
  skip if running

  detail = "Every stone goes back to the quarry, and you can redraw the slope."
  if await dialog.confirm("Take the town down?", detail: detail, accept: "Take it down") {
    stage.start_on(copy stage.world.growth.town.layout.slope)
  }
}

action choose_hill(hill: Hill) {
  skip if running

  if hills.is_drawn(stage.world.growth.town.layout.slope) {
    question = "Replace the slope that you drew?"
    detail = "The {hill.label} will take its place, and your drawing can't be brought back."
    if not await dialog.confirm(
      question,
      detail: detail,
      accept: "Replace it",
      is_destructive: true,
    ) {
      return
    }
  }

  stage.start_on(hill.slope())
}

// It's none for a tool that doesn't stay on.
fn is_on(tool: Tool) -> Bool? {
  if tool == :claims { return stage.world.shows_claims }
  (try pace_of(tool)) == stage.world.pace
}

pub view Controls() {
  <footer class="row">
    if stage.world.growth.is_founded() {
      <div class="choices" role="group" aria-label="What a tap asks for">
        for choice in Choice.all {
          <button
            class="ghost"
            aria-pressed={choice == stage.world.choice}
            data-tip="Tap for a {choice.noun}"
            data-tip-keys={key_for(choice)}
            on.click={stage.choose(choice)}
          >
            {choice.label}
          </button>
        }
      </div>
      for tool in Tool.all {
        <button
          class="ghost icon"
          aria-label={tool.label}
          aria-pressed={is_on(tool)}
          data-tip={tool.label}
          data-tip-keys={tool.keys}
          on.click={apply(tool)}
          on.keydown={
            if event.key == "Enter" and is_held_down(tool, event) { event.prevent_default() }
          }
        >
          <Icon name={tool.icon}/>
        </button>
      }
    } else {
      for hill in Hill.all {
        <button class="ghost" on.click={choose_hill(hill)}>{hill.label}</button>
      }
      <button
        class="primary"
        data-tip="Put the first family halfway up"
        on.click={stage.settle_midway()}
      >
        "Settle"
      </button>
    }
  </footer>
}
