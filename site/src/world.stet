// Everything that changes with time or at a touch. It holds nothing of the GPU's, so it outlives
// one.
import shading { Vec2, mix, round }
import ./camera { Camera }
import ./claims { Claim }
import ./picture { Picture }
import ./places { spot_at }
import ./planning/growth { Growth, follows_plan, has_only_looked, only_grows }
import ./planning/plans { Placement }
import ./planning/queue { has_every_building }
import ./planning/raises
import ./planning/requests { Request }
import ./repeats { Repeats }
import ./rules/grid { Spot, columns }
import ./rules/layout { squares_of }
import ./rules/slope { Slope, shore_columns }
import ./rules/town { Objection }

part world/pointing, world/taps

const seconds_per_piece: F32 = 1.2

pub table Pace | speed: F32 {
  rewind       | 7
  pause        | 0
  build        | 1
  hurry        | 6
}

pub type World {
  pub readonly growth: Growth,
  pub readonly picture: Picture = Picture(),
  pub camera: Camera = Camera(),
  seed: Int,

  // The timing, which is in this file. `effort` is how near the masons are to their next piece.
  time: F64 = 0,
  pub readonly pace: Pace = :build,
  effort: F32 = 0,

  // For world/taps.stet.
  pub readonly choice: Choice = :family,
  repeats: Repeats = Repeats(),
  latest_protest: Protest? = none,

  // For world/pointing.stet and the marks that it leads to.
  pub pointer: Pointer? = none,
  pub shows_claims: Bool = false,
}
  // Nothing that's built or promised goes, unless the viewer rewinds or starts over.
  claim every pub method except [start_on, sculpt, set_pace] {
    old @pace == :rewind or only_grows(@growth, old @growth)
  }
  // A town begins with a family.
  claim @growth.is_founded() or @choice == :family
  // A rewind never begins by itself.
  claim every pub method except [set_pace] { old @pace == :rewind or @pace != :rewind }

pub fn World.new(slope: Slope, seed: Int) -> World { World { growth: Growth(slope, seed), seed } }

// Begins again with no town. The time of day carries on.
pub fn World.start_on(edit self, slope: Slope, seed: Int) {
  claim @growth.queue.is_empty() and @growth.promised.layout.pieces.is_empty()

  self = World { growth: Growth(slope, seed), seed, camera: @camera, time: @time }
  @camera.release()
}

pub fn World.clock(self) -> F32 { F32(@time) }

// Makes the ground follow a stroke. The hill can't be changed once people live on it.
pub fn World.sculpt(edit self, from: Vec2, to: Vec2) {
  claim if old @growth.is_founded() {
    identical(@growth, old @growth)
  } else {
    (old @growth).town.layout.pieces.is_empty() and (old @growth).queue.is_empty()
  }

  if @growth.is_founded() { return }
  var slope = @growth.town.layout.slope
  (start, end) = (spot_at(from).x, spot_at(to).x)
  for column in min(start, end)..=max(start, end) {
    progress = if start == end { 1 } else { F32(column - start) / F32(end - start) }
    slope.set_height(column, round(mix(from.y, to.y, progress)).to_int_clamped())
  }

  @growth = Growth(slope, @seed)
}

// A press of Rewind that withdraws anything stops there. Only a running rewind takes anything down,
// and none begins by itself, so all that the press leaves stands however long the viewer waits.
pub fn World.set_pace(edit self, pace: Pace) {
  claim if pace == :rewind and old @growth.has_open_requests {
    not @growth.has_open_requests
      and @growth.queue.is_empty()
      and has_every_building(@growth.town, old @growth.town)
      and @pace == (if @growth.is_founded() { Pace.pause } else { :build })
  } else {
    identical(@growth, old @growth) and @pace == pace
  }

  if pace == :rewind and @growth.has_open_requests {
    (@pace, @effort) = (:pause, 0)
    @take_back_project()
  } else {
    @pace = pace
  }
}

// It's negative while the piece's stone is still on its way.
pub fn World.age_of(self, spot: Spot) -> F32 { @picture.age_of(spot, @clock()) }

pub fn World.step(edit self, seconds: F32) {
  @repeats.forget_old(@time)
  @time += seconds
  @run_masons(seconds)
  @picture.catch_up(@growth, @clock())
  @camera.follow(@growth.promised.layout.pieces, seconds)
  @look_ahead()
}

fn World.run_masons(edit self, seconds: F32) {
  claim old @pace == :rewind or only_grows(@growth, old @growth)

  // A long flight of stairs goes up quickly, so that nobody waits long for the room at its top.
  @effort += seconds * @pace.speed / seconds_per_piece * F32(@growth.queue.size.clamp(1, 6))
  while @effort >= 1 {
    invariant old @pace == :rewind or (@pace != :rewind and only_grows(@growth, old @growth))

    @effort -= 1
    if @pace == :rewind { @take_back_project() } else { @build_piece() }
  }
}

fn World.build_piece(edit self) {
  placement = @growth.advance() else return
  @picture.send_stone(placement.spot, @clock())
}

fn World.take_back_project(edit self) {
  @growth.rewind()
  @picture.note_rewind()
  if not @growth.is_founded() { (@pace, @choice) = (:build, :family) }
}
