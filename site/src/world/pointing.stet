// What's pointed at, and the outline of what a tap there would build.
part of world

// A mouse hovers over a point of the window. A finger picks a square, and the arrow keys steer to
// one, which stays the same however the camera moves.
pub type Pointer = hovering(Vec2) | picking(Spot) | steering(Spot)

// A finger can't hover, so it points at the house, the work or the claim that it has tapped.
pub fn World.picked_by_finger(self, point: Vec2) -> Pointer? {
  spot = @spot_meant(:point(point))
  if claims.on(@growth, spot) is none { none } else { :picking(spot) }
}

fn World.pointed_spot(self) -> Spot? {
  match try @pointer {
    :hovering(point) => @spot_meant(:point(point))
    :picking(spot) | :steering(spot) => spot
  }
}

pub fn World.pointed_request(self) -> Request? { @request_at(try @pointed_spot()) }

pub fn World.pointed_claim(self) -> Claim? {
  spot = try @pointed_spot()
  if @choice == :piazza {
    claims.on(@growth, spot, against: :piazza)
  } else {
    claims.on(@growth, spot)
  }
}

// The claim that would refuse a raise of the tower that's pointed at.
pub fn World.claim_against_raise(self) -> Claim? {
  some(:raise(storey)) = @pointed_request() else return none
  claims.behind(try raises.objection_by_law(@growth.promised, storey))
}

// ## The outline

// The square that a mouse or the keys would tap. A finger doesn't aim first.
fn World.aimed_spot(self) -> Spot? {
  claim if @pointer is some(:hovering(point)) { result == @spot_meant(:point(point)) }

  if @pointer is some(:picking(_)) { none } else { @pointed_spot() }
}

// What that tap would ask of a founded town.
fn World.aimed_request(self) -> Request? {
  if not @growth.is_founded() { return none }
  @request_at(try @aimed_spot())
}

// Brings the outline up to date.
pub fn World.look_ahead(edit self) {
  // Pointing changes nothing else.
  claim identical(self, World { ..old self, growth: @growth })
  claim has_only_looked(@growth, old @growth)
  claim if @aimed_request() is some(aimed) {
    @outline() == aimed.plan(@growth.promised)
  } else {
    @outline() is none
  }

  if @aimed_request() is some(request) { @growth.look_ahead(request) }
}

// All that a tap would build, if it would be accepted.
pub fn World.outline(self) -> List<Placement>? { @growth.plan_seen_for(try @aimed_request()) }

// The squares that are spoken for and still empty. Before there's a town, it's the one that a tap
// would ask for.
pub fn World.plots(self) -> List<Spot> {
  // On a bare hill, a mouse or the keyboard's cursor outlines one square, and nothing else does.
  claim if not @growth.is_founded() {
    result.size == (if @pointer is some(:hovering(_) | :steering(_)) { 1 } else { 0 })
  }

  if not @growth.is_founded() and @aimed_spot() is some(aimed) { return [@first_plot(aimed)] }

  awaiting_stone = @growth.town.layout.pieces.keys().filter(spot => @age_of(spot) < 0)
  waiting = awaiting_stone + @growth.queue.map(placement => placement.spot)
  waiting.flat_map(spot => {
    squares_of(spot, @growth.promised.layout.pieces.get(spot) else panic("it's promised"))
  })
}
