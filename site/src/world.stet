// Everything that changes with time or at a touch. It holds nothing of the GPU's, so it outlives
// one.
import shading { Vec2, floor, mix, round, vec2 }
import ./camera { Camera }
import ./claims { Claim }
import ./draw/tiles { Tile }
import ./places { middle_of, spot_at }
import ./planning/growth { Growth, follows_plan, only_grows, plan_of_tap }
import ./planning/orders { PublicWork }
import ./planning/plans { Placement }
import ./planning/queue { has_every_building }
import ./planning/raises
import ./repeats { Repeats }
import ./rules/grid { Spot, columns }
import ./rules/layout { squares_of }
import ./rules/slope { Slope, shore_columns }
import ./rules/town { Objection }
import ./villagers { Villager }

const seconds_per_piece: F32 = 1.2
pub const delivery_seconds: F32 = 1.4
const protest_seconds: F32 = 4

pub table Pace | speed: F32 {
  rewind       | 7
  pause        | 0
  build        | 1
  hurry        | 6
}

// What a tap asks for.
pub table Choice | label: Str   | noun: Str    | work: PublicWork? {
  family         | "Family"     | "home"       | none
  piazza         | "Piazza"     | "piazza"     | PublicWork.piazza
  tower          | "Bell tower" | "bell tower" | PublicWork.tower
}

// A claim that the viewer's tap ran into.
data Refusal { cause: Claim, at: F32 }

// What a tap on one square would build, which takes too long to work out for every frame.
data Preview { choice: Choice, wish: Spot, plan: List<Placement>? }

// A mouse hovers over a point of the window. A finger picks a square, and the arrow keys steer to
// one, which stays the same however the camera moves.
pub type Pointer = hovering(Vec2) | picking(Spot) | steering(Spot)

// `tiles` is the town's picture, and `effort` is how near the masons are to their next piece.
// `pieces_shown` is none if the picture is out of date.
pub type World {
  pub readonly growth: Growth,
  pub camera: Camera = Camera(),
  pub readonly tiles: List<Tile> = [],
  pub readonly villagers: List<Villager> = [],
  pieces_shown: Int? = 0,
  pub pointer: Pointer? = none,
  pub readonly pace: Pace = :build,
  pub readonly choice: Choice = :family,
  pub shows_claims: Bool = false,
  refusal: Refusal? = none,
  preview: Preview? = none,
  repeats: Repeats = Repeats(),
  built_at: Map<Spot, F32> = Map(),
  effort: F32 = 0,
  seed: Int,
  time: F64 = 0,
}
  // Nothing that's built or promised goes, unless the viewer rewinds or starts over.
  claim every pub method except [start_on, sculpt, set_pace] {
    old @pace == :rewind or only_grows(@growth, old @growth)
  }
  // A preview is never out of date.
  claim if @preview is some(kept) {
    @growth.is_founded() and kept.plan == plan_of_tap(@growth.promised, kept.choice.work, kept.wish)
  }
  // A town begins with a family.
  claim @growth.is_founded() or @choice == :family
  // A rewind never begins by itself.
  claim every pub method except [set_pace] { old @pace == :rewind or @pace != :rewind }

pub fn World.new(slope: Slope, seed: Int) -> World { World { growth: Growth(slope, seed), seed } }

// Begins again with no town. The time of day carries on.
pub fn World.start_on(edit self, slope: Slope, seed: Int) {
  claim @growth.queue.is_empty() and @growth.promised.layout.pieces.is_empty()

  self = World { growth: Growth(slope, seed), seed, camera: @camera, time: @time }
  @camera.release()
}

pub fn World.clock(self) -> F32 { F32(@time) }

// Makes the ground follow a stroke. The hill can't be changed once people live on it.
pub fn World.sculpt(edit self, from: Vec2, to: Vec2) {
  claim if old @growth.is_founded() {
    identical(@growth, old @growth)
  } else {
    (old @growth).town.layout.pieces.is_empty() and (old @growth).queue.is_empty()
  }

  if @growth.is_founded() { return }
  var slope = @growth.town.layout.slope
  (start, end) = (spot_at(from).x, spot_at(to).x)
  for column in min(start, end)..=max(start, end) {
    progress = if start == end { 1 } else { F32(column - start) / F32(end - start) }
    slope.set_height(column, round(mix(from.y, to.y, progress)).to_int_clamped())
  }

  @growth = Growth(slope, @seed)
}

// Where a tap asks a family to settle. The first goes to the ground above or below the place.
fn World.wish_at(self, place: Vec2) -> Spot {
  if @growth.is_founded() { return spot_at(place) }
  x = spot_at(place).x.clamp(shore_columns, columns - 1)
  Spot { x, y: @growth.town.layout.slope.height(x) }
}

pub fn World.choose(edit self, choice: Choice) {
  if @growth.is_founded() and choice != @choice { (@choice, @repeats) = (choice, Repeats()) }
}

pub fn World.asks_for_raise(self, place: Vec2) -> Bool {
  raises.asks_for_raise(@growth.promised, @choice.work, spot_at(place))
}

// The place that's meant by a point of the window, whether it's tapped or only pointed at.
pub fn World.place_meant(self, point: Vec2) -> Vec2 {
  if @repeats.tower_for(point, @camera, @growth.promised) is some(gateway) {
    return middle_of(gateway)
  }

  @camera.place_under(point)
}

// A tap of a mouse or a finger.
pub fn World.tap(edit self, point: Vec2) -> Objection? {
  // It promises just what pointing there showed.
  claim if old @outline() is some(shown)
      and identical(old @pointer, some(Pointer.hovering(point))) {
    follows_plan(shown, result is none, old @growth, @growth)
  }

  place = @place_meant(point)
  (is_repeat, is_raise) =
    (@repeats.tower_for(point, @camera, @growth.promised) is not none, @asks_for_raise(place))
  objection = @ask(place)
  if is_repeat or (is_raise and objection is none) {
    @repeats.remember(point, spot_at(place), @camera, @time)
  }

  objection
}

// A tap on a place, which asks for whatever is chosen.
pub fn World.ask(edit self, place: Vec2) -> Objection? {
  // It promises just what pointing there showed.
  claim if old @outline() is some(shown) and old @aim() == spot_at(place) {
    follows_plan(shown, result is none, old @growth, @growth)
  }

  claim if result is none {
    @choice == (if old @asks_for_raise(place) { Choice.tower } else { :family })
      and @pace is :build | :hurry
  } else {
    identical(@growth, old @growth) and @pace == old @pace and @choice == old @choice
  }

  // Any tap that asks for a raise is answered as one, whether or not it was pointed first.
  claim if old @asks_for_raise(place) {
    follows_plan(
      plan_of_tap(old @growth.promised, :tower, spot_at(place)),
      result is none,
      old @growth,
      @growth,
    )
  }

  if @asks_for_raise(place) { return @raise(spot_at(place)) }
  kind = @choice.work else return @invite(place)
  objection = @growth.order(kind, spot_at(place))
  if objection is none { (@choice, @preview) = (:family, none) }
  @respond(objection)
}

pub fn World.invite(edit self, place: Vec2) -> Objection? {
  claim if result is none {
    @growth.promised.families == old @growth.promised.families + 1 and @pace is :build | :hurry
  } else {
    identical(@growth, old @growth) and @pace == old @pace
  }

  objection = @growth.invite(@wish_at(place))
  if objection is none { @preview = none }
  @respond(objection)
}

fn World.raise(edit self, storey: Spot) -> Objection? {
  proved require raises.asks_for_raise(@growth.promised, :tower, storey)

  objection = @growth.raise(storey)
  if objection is none { @preview = none }
  @respond(objection)
}

fn World.respond(edit self, to_tap: Objection?) -> Objection? {
  objection = to_tap else {
    if @pace != :hurry { @pace = :build }
    return none
  }

  @refusal = claims.behind(objection).map(cause => Refusal { cause, at: @clock() })
  objection
}

// A press of Rewind that withdraws anything stops there. Only a running rewind takes anything down,
// and none begins by itself, so all that the press leaves stands however long the viewer waits.
pub fn World.set_pace(edit self, pace: Pace) {
  claim if pace == :rewind and old @growth.has_open_requests {
    not @growth.has_open_requests
      and @growth.queue.is_empty()
      and has_every_building(@growth.town, old @growth.town)
      and @pace == (if @growth.is_founded() { Pace.pause } else { :build })
  } else {
    identical(@growth, old @growth) and @pace == pace
  }

  if pace == :rewind and @growth.has_open_requests {
    (@pace, @effort) = (:pause, 0)
    @take_back_project()
  } else {
    @pace = pace
  }
}

pub fn World.protest(self) -> Claim? {
  refusal = try @refusal
  if @clock() < refusal.at + protest_seconds { refusal.cause } else { none }
}

pub fn World.pointed_place(self) -> Vec2? {
  match try @pointer {
    :hovering(point) => @place_meant(point)
    :picking(spot) | :steering(spot) => middle_of(spot)
  }
}

pub fn World.pointed_claim(self) -> Claim? {
  spot = spot_at(try @pointed_place())
  if @choice == :piazza {
    claims.on(@growth, spot, against: :piazza)
  } else {
    claims.on(@growth, spot)
  }
}

// The claim that would refuse a raise of the tower that's pointed at.
pub fn World.claim_against_raise(self) -> Claim? {
  place = try @pointed_place()
  if not @asks_for_raise(place) { return none }
  claims.behind(try raises.objection_by_law(@growth.promised, spot_at(place)))
}

// The place that a mouse or the keys would tap. A finger doesn't aim first.
fn World.aimed_place(self) -> Vec2? {
  if @pointer is some(:picking(_)) { none } else { @pointed_place() }
}

// That place's square, in a founded town.
fn World.aim(self) -> Spot? {
  if not @growth.is_founded() { return none }
  spot_at(try @aimed_place())
}

// Works out what a tap would build, if the aim, the choice or the promised town has changed.
pub fn World.look_ahead(edit self) {
  // Pointing changes nothing else.
  claim identical(self, World { ..old self, preview: @preview })
  claim if @aim() is some(wish) {
    @outline() == plan_of_tap(@growth.promised, @choice.work, wish)
  }

  wish = @aim() else return
  if @preview is some(kept) and kept.choice == @choice and kept.wish == wish { return }
  plan = plan_of_tap(@growth.promised, @choice.work, wish)
  @preview = Preview { choice: @choice, wish, plan }
}

// All that a tap would build, if it would be accepted.
pub fn World.outline(self) -> List<Placement>? {
  kept = try @preview
  if kept.choice == @choice and kept.wish == @aim() { kept.plan } else { none }
}

// The squares that are spoken for and still empty. Before there's a town, it's the one that a tap
// would ask for.
pub fn World.plots(self) -> List<Spot> {
  // On a bare hill, a mouse or the keyboard's cursor outlines one square, and nothing else does.
  claim if not @growth.is_founded() {
    result.size == (if @pointer is some(:hovering(_) | :steering(_)) { 1 } else { 0 })
  }

  if not @growth.is_founded() and @aimed_place() is some(place) { return [@wish_at(place)] }

  awaiting_stone = @growth.town.layout.pieces.keys().filter(spot => @age_of(spot) < 0)
  waiting = awaiting_stone + @growth.queue.map(placement => placement.spot)
  waiting.flat_map(spot => {
    squares_of(spot, @growth.promised.layout.pieces.get(spot) else panic("it's promised"))
  })
}

// It's negative while the piece's stone is still on its way.
pub fn World.age_of(self, spot: Spot) -> F32 { @clock() - (@built_at.get(spot) else 0) }

pub fn World.step(edit self, seconds: F32) {
  @repeats.forget_old(@time)
  @time += seconds
  @run_masons(seconds)
  @show_deliveries()
  @follow_town(seconds)
  @look_ahead()
}

fn World.follow_town(edit self, seconds: F32) {
  pieces = @growth.promised.layout.pieces

  // A tower goes up quickly, and far above its tap, so the camera hurries to be there first.
  is_late = pieces.any((spot, piece) => {
    piece == :belfry and not @camera.has_risen_to(middle_of(spot.above()) + 0.5)
  })

  town = if @growth.is_founded() { camera.around(pieces.keys()) } else { camera.whole_hill }
  @camera.glide_toward(
    @camera.clear_of_panel(town, pieces.map((spot, piece) => tiles.upper_left(spot, piece))),
    if is_late { seconds * 4 } else { seconds },
  )
}

fn World.run_masons(edit self, seconds: F32) {
  claim old @pace == :rewind or only_grows(@growth, old @growth)

  // A long flight of stairs goes up quickly, so that nobody waits long for the room at its top.
  @effort += seconds * @pace.speed / seconds_per_piece * F32(@growth.queue.size.clamp(1, 6))
  while @effort >= 1 {
    invariant old @pace == :rewind or (@pace != :rewind and only_grows(@growth, old @growth))

    @effort -= 1
    if @pace == :rewind { @take_back_project() } else { @build_piece() }
  }
}

fn World.build_piece(edit self) {
  begins_project = @growth.queue.is_empty()
  placement = @growth.advance() else return
  if begins_project { @preview = none }
  @built_at[placement.spot] = @clock() + delivery_seconds
}

fn World.take_back_project(edit self) {
  @growth.rewind()
  @preview = none

  // Even a room that hadn't landed may have its villagers and its route's railings in the picture.
  @pieces_shown = none
  if not @growth.is_founded() { (@pace, @choice) = (:build, :family) }
}

// The picture only has to be worked out again when a piece has landed or gone.
fn World.show_deliveries(edit self) {
  landed = @growth.town.layout.pieces.count((spot, _) => @age_of(spot) >= 0)
  if landed == @pieces_shown { return }
  @pieces_shown = landed
  @tiles = tiles.of(@growth, @built_at, @clock())
  @villagers = villagers.of(@growth.town, @built_at)
}
