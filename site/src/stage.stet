// The canvas: it keeps the world, passes it the pointer, and steps and draws it on each frame.
import browser
import gpu
import graphics
import router
import shading { Vec2, vec2 }
import extra/gestures
import widgets/toasts
import ./claims
import ./draw/scene
import ./hills { Hill }
import ./rules/grid { columns }
import ./rules/slope { Slope }
import ./world { Pace, World, spot_at }

pub var world = World(Hill.headland.slope(), new_seed())
pub var has_gpu: Bool? = none
var screen: HTMLCanvasElement? = none
var pointers = gestures.Pointers.new()

// A blank canvas takes no input, since there's nothing to aim at.
var has_picture = false

// A gesture that has been moving the camera never turns into a stroke.
var is_drawing = false

// A browser may take its GPU away, as after a long sleep, and then have none for a while.
task find_gpu {
  loop {
    @has_gpu = await gpu.start()
    if @has_gpu == true {
      await gpu.lost()
      @has_gpu = none
      @has_picture = false
    }

    await sleep(2s)
  }
}

task play {
  run while @has_gpu == true and @screen is some(canvas)

  var last_frame = await Window.next_frame()
  loop {
    now = await Window.next_frame()

    // A hidden tab gets no frames, so the gap is limited.
    seconds = F32(min(now - last_frame, 250) / 1000)
    last_frame = now
    graphics.resize_to_display(canvas)
    @world.camera.resize(vec2(F32(max(canvas.client_width, 1)), F32(max(canvas.client_height, 1))))
    @world.step(seconds)
    scene.draw(@world, canvas)
    @has_picture = true
  }
}

// With an address such as ?seed=7, the same taps always grow the same town.
fn new_seed() -> Int {
  router.query("seed")?.to_int() else Random.below(1_000_000_000)
}

pub fn start_on(slope: Slope) { @world.start_on(slope, new_seed()) }
pub fn settle_midway() { invite(vec2(F32(columns) / 2, 0)) }
pub fn set_pace(pace: Pace) { @world.set_pace(pace) }
pub fn follow_town() { @world.camera.release() }
pub fn toggle_claims() { @world.shows_claims = not @world.shows_claims }

fn place_under(x: F64, y: F64) -> Vec2 { @world.camera.place_under(vec2(F32(x), F32(y))) }

fn press_pointer(event: PointerEvent) {
  if event.button != 0 or not @has_picture { return }
  @pointers.press(event)
  @is_drawing = @pointers.count() == 1 and not @world.growth.is_founded()
}

fn move_pointer(event: PointerEvent) {
  if not event.touch { @world.pointer = :hovering(vec2(F32(event.x), F32(event.y))) }
  motion = @pointers.move(event) else return
  if not @is_drawing { return move_camera(motion) }
  from = place_under(motion.x - motion.dx, motion.y - motion.dy)
  to = place_under(motion.x, motion.y)
  @world.sculpt(from, to)
}

fn move_camera(motion: gestures.Motion) {
  to = vec2(F32(motion.x), F32(motion.y))
  @world.camera.drag(to - vec2(F32(motion.dx), F32(motion.dy)), to, F32(motion.scale))
}

// A finger can't hover, so its tap on someone's house or claim points at that.
fn tap(event: PointerEvent) {
  place = place_under(event.x, event.y)
  held = claims.on(@world.growth, spot_at(place))
  @world.pointer = if event.touch {
    if held is none { none } else { some(:picking(spot_at(place))) }
  } else {
    some(:hovering(vec2(F32(event.x), F32(event.y))))
  }

  if held is not some(:house(_)) { invite(place) }
}

fn invite(place: Vec2) {
  if @world.invite(place) is some(objection) {
    toasts.show(claims.explain(objection, @world.growth.promised))
  }
}

pub view Stage() {
  <canvas
    role="img"
    aria-label="A hill above a harbor, seen from the side, where a town grows one room at a time."
    on.mount={@screen = element}
    on.pointerdown={press_pointer(event)}
    on.pointermove={move_pointer(event)}
    on.pointerup={if @pointers.lift(event) { tap(event) }}
    on.pointerleave={if not event.touch { @world.pointer = none }}
    on.wheel.prevent={if @has_picture { move_camera(gestures.wheel(event, always_zooms: true)) }}
    on.pointercancel={@pointers.cancel(event)}
  ></canvas>
}
