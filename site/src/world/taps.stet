// A tap, from the square that it means to what it asks for, and then to its answer.
part of world

const protest_seconds: F32 = 4

// What the toolbar has chosen for the next tap.
pub table Choice | label: Str   | noun: Str {
  family         | "Family"     | "home"
  piazza         | "Piazza"     | "piazza"
  tower          | "Bell tower" | "bell tower"
}

// A mouse or a finger taps a point of the window, and the keyboard or Settle taps a square.
pub type Target = point(Vec2) | square(Spot)

// A tap that asks for nothing has only `pointed`.
pub type Answer = accepted | refused(Objection) | pointed

// A claim that a tap ran into, and when.
data Protest { cause: Claim, at: F32 }

pub fn World.choose(edit self, choice: Choice) {
  if not @growth.is_founded() or choice == @choice { return }
  @choice = choice
  @repeats.forget_all()
}

pub fn World.tap(edit self, target: Target) -> Answer {
  spec asked = old @request_at(old @spot_meant(target))
  claim (result == :pointed) == (asked is none)
  claim if result == :accepted {
    @choice == (if asked is some(:raise(_)) { Choice.tower } else { :family })
      and @pace is :build | :hurry
  } else {
    identical(@growth, old @growth) and @pace == old @pace and @choice == old @choice
  }

  claim if result == :accepted and asked is some(:home(_)) {
    @growth.promised.families == old @growth.promised.families + 1
  }

  // It promises the plan for what it asks, and so just what pointing there showed.
  claim if old @growth.is_founded() and asked is some(it) {
    follows_plan(it.plan(old @growth.promised), result == :accepted, old @growth, @growth)
  }

  claim if old @outline() is some(shown) and old @aimed_spot() == old @spot_meant(target) {
    follows_plan(shown, result == :accepted, old @growth, @growth)
  }

  (spot, is_repeat) = (@spot_meant(target), @repeated_tower(target) is not none)
  request = @request_at(spot) else return :pointed
  objection = match request {
    :home(wish) => @growth.invite(wish)
    :work(kind, wish) => @growth.order(kind, wish)
    :raise(storey) => @growth.raise(storey)
  }

  has_raised = request is :raise(_) and objection is none
  if target is :point(point) and (has_raised or is_repeat) {
    @repeats.remember(point, spot, @camera, @time)
  }

  if objection is some(reason) {
    @latest_protest = claims.behind(reason).map(cause => Protest { cause, at: @clock() })
    return :refused(reason)
  }

  if not has_raised { @choice = :family }
  if @pace != :hurry { @pace = :build }
  :accepted
}

// The square that's meant, whether it's tapped or only pointed at.
pub fn World.spot_meant(self, target: Target) -> Spot {
  match target {
    :point(point) => @repeated_tower(target) else spot_at(@camera.place_under(point))
    :square(spot) => spot
  }
}

fn World.repeated_tower(self, target: Target) -> Spot? {
  :point(point) = target else return none
  @repeats.tower_for(point, @camera, @growth.promised)
}

// What a tap on this square asks for. One on a room or a storey whose stone has left the quarry
// asks for nothing, unless that's a raise.
fn World.request_at(self, spot: Spot) -> Request? {
  spec is_raise = @choice == :tower
    and @growth.promised.layout.pieces.get(spot) is some(:gateway | :shaft | :belfry)
  spec is_on_building =
    @growth.town.layout.pieces.get(spot) is some(:room(_) | :gateway | :shaft | :belfry)
  claim (result == some(:raise(spot))) == is_raise
  claim (result is none) == (is_on_building and not is_raise)
  claim match result {
    some(:home(wish)) => @choice == :family and (wish == spot or not @growth.is_founded())
    some(:work(:piazza, wish)) => @choice == :piazza and wish == spot
    some(:work(:tower, wish)) => @choice == :tower and wish == spot
    some(:raise(storey)) => storey == spot
    none => true
  }

  if not @growth.is_founded() { return :home(@first_plot(spot)) }
  if @choice == :tower and raises.is_storey(@growth.promised, spot) { return :raise(spot) }
  standing = @growth.town.layout.pieces.get(spot)
  if standing is some(:room(_) | :gateway | :shaft | :belfry) { return none }
  match @choice {
    :family => :home(spot)
    :piazza => :work(:piazza, spot)
    :tower => :work(:tower, spot)
  }
}

// The first family goes to the ground above or below the tap.
fn World.first_plot(self, tapped: Spot) -> Spot {
  x = tapped.x.clamp(shore_columns, columns - 1)
  Spot { x, y: @growth.town.layout.slope.height(x) }
}

// The claim that has just refused a tap.
pub fn World.protest(self) -> Claim? {
  latest = try @latest_protest
  if @clock() < latest.at + protest_seconds { latest.cause } else { none }
}
