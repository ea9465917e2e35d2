// The canvas: it keeps the world, passes it the viewer's input, and steps and draws it each frame.
import browser
import gpu
import graphics
import router
import shading { Vec2, vec2 }
import extra/gestures
import widgets/toasts
import ./claims
import ./draw/scene
import ./hills { Hill }
import ./places { middle_of }
import ./rules/grid { Spot, columns, rows }
import ./rules/slope { Slope }
import ./world { Answer, Choice, Pace, Pointer, Target, World }

pub var world = World(Hill.headland.slope(), new_seed())
pub var has_gpu: Bool? = none
var screen: HTMLCanvasElement? = none
var panel: HTMLElement? = none
var pointers = gestures.Pointers.new()

// A blank canvas takes no input, since there's nothing to aim at.
var has_picture = false

// A gesture that has been moving the camera never turns into a stroke.
var is_drawing = false

// Where the arrow keys have got to. It's kept while the focus is on the toolbar.
var cursor: Spot? = none

// A browser may take its GPU away, as after a long sleep, and then have none for a while.
task find_gpu {
  loop {
    @has_gpu = await gpu.start()
    if @has_gpu == true {
      await gpu.lost()
      @has_gpu = none
      @has_picture = false
    }

    await sleep(2s)
  }
}

task play {
  run while @has_gpu == true and @screen is some(canvas)

  var last_frame = await Window.next_frame()
  loop {
    now = await Window.next_frame()

    // A hidden tab gets no frames, so the gap is limited.
    seconds = F32(min(now - last_frame, 250) / 1000)
    last_frame = now
    graphics.resize_to_display(canvas)
    @world.camera.resize(vec2(F32(max(canvas.client_width, 1)), F32(max(canvas.client_height, 1))))
    if @panel?.get_bounding_client_rect() is some(box) {
      @world.camera.panel = vec2(F32(box.right), F32(box.bottom))
    }

    @world.step(seconds)
    scene.draw(@world, canvas)
    @has_picture = true
  }
}

// With an address such as ?seed=7, the same taps always grow the same town.
fn new_seed() -> Int {
  router.query("seed")?.to_int() else Random.below(1_000_000_000)
}

pub fn start_on(slope: Slope) { @world.start_on(slope, new_seed()) }
pub fn set_panel(element: HTMLElement) { @panel = element }
pub fn settle_midway() { _ = tap(:square(Spot { x: columns / 2, y: 0 })) }
pub fn set_pace(pace: Pace) { @world.set_pace(pace) }
pub fn follow_town() { @world.camera.release() }
pub fn toggle_claims() { @world.shows_claims = not @world.shows_claims }

pub fn choose(choice: Choice) {
  @world.choose(choice)
  @world.look_ahead()
}

fn point(pointer: Pointer?) {
  @world.pointer = pointer
  @world.look_ahead()
}

fn tap(target: Target) -> Answer {
  answer = @world.tap(target)
  if answer is :refused(objection) {
    toasts.show(claims.explain(objection, @world.growth.promised))
  }

  answer
}

fn place_under(x: F64, y: F64) -> Vec2 { @world.camera.place_under(vec2(F32(x), F32(y))) }

fn press_pointer(event: PointerEvent) {
  if event.button != 0 or not @has_picture { return }
  @pointers.press(event)
  @is_drawing = @pointers.count() == 1 and not @world.growth.is_founded()
}

fn move_pointer(event: PointerEvent) {
  if @pointers.move(event) is some(motion) {
    if @is_drawing { draw_stroke(motion) } else { move_camera(motion) }
  }

  if not event.touch { point(:hovering(vec2(F32(event.x), F32(event.y)))) }
}

fn draw_stroke(motion: gestures.Motion) {
  from = place_under(motion.x - motion.dx, motion.y - motion.dy)
  to = place_under(motion.x, motion.y)
  @world.sculpt(from, to)
}

fn move_camera(motion: gestures.Motion) {
  to = vec2(F32(motion.x), F32(motion.y))
  @world.camera.drag(to - vec2(F32(motion.dx), F32(motion.dy)), to, F32(motion.scale))
}

fn lift_pointer(event: PointerEvent) {
  if not @pointers.lift(event) { return }
  at = vec2(F32(event.x), F32(event.y))
  answer = tap(:point(at))
  if not event.touch { return point(:hovering(at)) }
  point(if answer == :accepted { none } else { @world.picked_by_finger(at) })
}

fn press_key(event: KeyEvent) {
  if not @has_picture or event.ctrl or event.alt or event.meta { return }
  match event.key {
    "ArrowLeft" => steer(-1, 0, draws: event.shift)
    "ArrowRight" => steer(1, 0, draws: event.shift)
    "ArrowUp" => steer(0, 1, draws: event.shift)
    "ArrowDown" => steer(0, -1, draws: event.shift)
    "+" | "=" => zoom_at_cursor(1.4)
    "-" => zoom_at_cursor(1 / 1.4)
    "Enter" | " " => if not event.repeat { tap_at_cursor() }
    else => return
  }

  event.prevent_default()
}

// It begins on the ground, halfway up.
fn cursor_spot() -> Spot {
  @cursor else Spot { x: columns / 2, y: @world.growth.town.layout.slope.height(columns / 2) }
}

// Moves the cursor and shows it. If it `draws`, the ground follows just under it.
fn steer(across: Int, up: Int, draws: Bool = false) {
  from = cursor_spot()
  to = Spot { x: (from.x + across).clamp(0, columns - 1), y: (from.y + up).clamp(0, rows - 1) }
  if draws {
    @world.sculpt(middle_of(from) - vec2(0, 0.5), middle_of(to) - vec2(0, 0.5))
  }

  @cursor = to
  point(:steering(to))
  @world.camera.bring_into_view(middle_of(to))
}

fn zoom_at_cursor(zoom: F32) {
  @world.camera.zoom_at(middle_of(cursor_spot()), zoom)
  steer(0, 0)
}

// A cursor that's hidden is only shown, so that nobody is invited to a place that wasn't seen.
fn tap_at_cursor() {
  if @world.pointer is some(:steering(spot)) { _ = tap(:square(spot)) }
  steer(0, 0)
}

pub view Stage() {
  <canvas
    role="application"
    tabindex="0"
    aria-label="A hill above a harbor, seen from the side, where a town grows one room at a time."
    on.mount={@screen = element}
    on.pointerdown={press_pointer(event)}
    on.pointermove={move_pointer(event)}
    on.pointerup={lift_pointer(event)}
    on.pointerleave={if not event.touch { @world.pointer = none }}
    on.wheel.prevent={if @has_picture { move_camera(gestures.wheel(event, always_zooms: true)) }}
    on.pointercancel={@pointers.cancel(event)}
    on.keydown={press_key(event)}
    on.keyup={if event.key == "Tab" and @has_picture { steer(0, 0) }}
    on.blur={if @world.pointer is some(:steering(_)) { @world.pointer = none }}
  ></canvas>
}
