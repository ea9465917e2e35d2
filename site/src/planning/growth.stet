// The town's story: families come one after another, and build a piece at a time.
import random { Rng }
import ../rules/grid { Spot, columns, harbor }
import ../rules/layout { adds }
import ../rules/meaning
import ../rules/pieces { Room }
import ../rules/slope { Slope }
import ../rules/town { Objection, Town, keeps, keeps_in_turn }
import ./courtesy { is_possible, keeps_way_to_summit }
import ./orders { PublicWork }
import ./planner { Planner }
import ./plans { Placement }
import ./queue {
  finishes_towers, front_is_lawful, has_every_building, has_no_storey, is_queue, is_under_way,
  stump_moves_up, towers_stay_whole, only_a_raise_moves_a_belfry, queue_moves_up, raise_adds_one,
  raises_a_tower, queues_join,
}
import ./raises
import ./requests { Request, objection_to_home, tap_reach }
import ./shapes { home_has_one_door, is_home_near, is_work_near, work_has_no_door, work_is_whole }
import ./trial { town_after }

// An accepted tap, and the family that it brought.
data Invitation { wish: Spot, family: Int }

// What a request would build, which takes too long to work out for every frame.
data Preview { request: Request, plan: List<Placement>? }

// `queue` is what the masons have to build: the rest of the project in hand, and then the projects
// that taps have asked for. `promised` is the town as it will be once they're built. It
// `has_open_requests` until each invited family has its room, and each order and raise is finished.
// `past` has the town as it was before each project that's been begun. `rooms_wanted` is for the
// newest family.
pub type Growth {
  pub readonly town: Town,
  pub readonly promised: Town,
  pub readonly queue: List<Placement> = [],
  pub readonly is_finished: Bool = false,
  pub readonly has_open_requests: Bool = false,
  pub readonly past: List<Town> = [],
  invitations: List<Invitation> = [],
  rooms_wanted: Int = 0,
  preview: Preview? = none,
  rng: Rng,
}
  // The town is always a part of the promised one, and the queue is the rest of it.
  claim is_queue(@town, @queue, @promised)
  // The masons don't rest while anyone waits.
  claim @queue.is_empty() or (not @past.is_empty() and not @is_finished)
  claim not @has_open_requests or not @queue.is_empty()
  // The past is this town's own, so going back only takes pieces away, down to the bare hill.
  claim (@past.first() else @town).layout.pieces.is_empty()
  claim every earlier in @past { keeps(@town, earlier) }
  claim every j in 0..@past.size {
    every i in 0..j { keeps(@past[j], @past[i]) }
  }
  // The project in hand has finished nothing yet, so taking it back costs no home or finished work.
  claim if not @queue.is_empty() and @past.last() is some(start) {
    has_every_building(start, @town)
  }
  // Every tower has its belfry, unless the masons are at work on it, and no rewind leaves a stump.
  claim meaning.has_whole_towers(@promised.layout) and is_under_way(@town, @queue)
  claim every earlier in @past { meaning.has_whole_towers(earlier.layout) }
  // An invitation lasts just as long as its family is here, or on its way and awaited.
  claim every invitation in @invitations { invitation.family < @promised.families }
  claim @has_open_requests
    or every invitation in @invitations { invitation.family < @town.families }
  claim every method except [invite, rewind] { @invitations == old @invitations }
  // Only a rewind takes back what's built or promised.
  claim every method except [rewind] { only_grows(self, old self) }
  // No belfry moves unless its tower was asked to be raised.
  claim every pub method except [raise, rewind] { has_every_building(@promised, old @promised) }
  // No project cuts off the way to column 44.
  claim every pub method except [rewind] { keeps_way_to_summit(@promised, old @promised) }
  // A preview is never out of date, so whatever changes the promised town has to drop it.
  claim if @preview is some(kept) { @is_founded() and kept.plan == kept.request.plan(@promised) }

pub spec fn only_grows(later: Growth, earlier: Growth) -> Bool {
  keeps(later.town, earlier.town) and keeps(later.promised, earlier.promised)
}

// Nothing that stands takes the daylight, the sky or the route that a family or a work has been
// promised.
pub proof fn promised_claims_are_clear(growth: Growth) {
  spec standing = growth.town.layout
  claim every spot, piece in growth.promised.layout.pieces {
    if piece is :room(Room { window: some(window), .. }) {
      meaning.has_daylight(standing, spot, window)
    }
  }

  claim every spot, piece in growth.promised.layout.pieces {
    meaning.has_clear_sky(standing, spot, piece)
  }

  claim every _, route in growth.promised.routes {
    every spot in route { standing.pieces.get(spot) is not some(:room(_)) }
  }
}

pub fn Growth.new(slope: Slope, seed: Int) -> Growth {
  claim result.past.is_empty() and result.promised.layout.pieces.is_empty()

  Growth { town: Town(slope), promised: Town(slope), rng: random.new(seed) }
}

pub fn Growth.is_founded(self) -> Bool { not @past.is_empty() }

pub fn Growth.families(self) -> Int { @town.families }

pub fn Growth.had_belfry_at(self, spot: Spot) -> Bool {
  @past.any(earlier => earlier.layout.pieces.get(spot) is some(:belfry))
}

// Newcomers like to be near this.
fn Growth.heart(self) -> Spot { @invitations.last()?.wish else harbor }

// ## Answering a tap

// The tap was accepted just if there was a plan, and has added that to the queue.
pub spec fn follows_plan(
  plan: List<Placement>?,
  is_accepted: Bool,
  earlier: Growth,
  later: Growth,
) -> Bool {
  if plan is some(added) {
    is_accepted and later.queue == earlier.queue + added
  } else {
    not is_accepted
  }
}

// A piazza that's waiting fills no plot, and it's the sky there that objects.
fn Growth.is_spoken_for(self, spot: Spot) -> Bool {
  claim result == any placement in @queue { placement.spot == spot and placement.piece != :piazza }

  @queue.any(placement => placement.spot == spot and placement.piece.fills_square())
}

// Promises a family a home at or near this spot, and draws later ones toward it. It's judged as
// though all that's promised already stood, and is built after that.
pub fn Growth.invite(edit self, wish: Spot) -> Objection? {
  // A refused tap changes nothing, and an accepted one takes nothing from those ahead of it.
  claim if result is not none { identical(self, old self) }
  claim @queue.size >= old @queue.size and @queue[..old @queue.size] == old @queue
  claim identical(@town, old @town)

  // An accepted tap queues the nearest home for one new family. Unless that's the first, it's
  // within two squares.
  spec newcomer = old @promised.families
  spec within = if old @past.is_empty() { 48 } else { 2 }
  spec nearest = Planner(old @promised).home_near(newcomer, wish, within: within)
  claim if result is none {
    nearest is some(home)
      and @queue == old @queue + home
      and is_home_near(home, newcomer, wish, within)
  }

  claim if result is none {
    @promised.families == newcomer + 1
      and @has_open_requests
      and @heart() == wish
      and @invitations == old @invitations + [Invitation { wish, family: newcomer }]
  }

  // A tap is refused if its own square is taken or claimed, and otherwise only for want of a home.
  spec to_a_room = (old @promised).objection(wish, :room(Room { family: newcomer }), [])
  claim if old @is_spoken_for(wish) {
    result == some(:spoken_for)
  } else if to_a_room is not none | some(:unsupported) {
    result == to_a_room
  } else if nearest is none {
    result is some(:no_stone | :no_site)
  } else {
    result is none
  }

  claim if old @is_founded() {
    follows_plan(Request.home(wish).plan(old @promised), result is none, old self, self)
  }

  if @is_spoken_for(wish) { return :spoken_for }
  if objection_to_home(@promised, wish) is some(objection) { return objection }
  family = @promised.families
  reach = if @is_founded() { tap_reach } else { columns }
  planner = Planner(@promised)
  plan = planner.home_near(family, wish, within: reach)
    else return planner.why_no_home(family, wish, within: reach)

  proof home_has_one_door(plan, family, wish, reach)
  @promise(plan)
  @invitations.push(Invitation { wish, family })
  @has_open_requests = true
  none
}

// Promises a public work at or near this spot. It's judged and queued as an invitation is.
pub fn Growth.order(edit self, kind: PublicWork, wish: Spot) -> Objection? {
  proved require @is_founded()

  // A refused order changes nothing, and no order brings a family or moves the town's heart.
  claim if result is not none { identical(self, old self) }
  claim identical(@town, old @town)
  claim @promised.families == old @promised.families and @heart() == old @heart()

  // An accepted one queues the nearest whole work, which is within two squares.
  spec nearest = Planner(old @promised).work_near(kind, wish, within: 2)
  claim if result is none {
    nearest is some(project)
      and @queue == old @queue + project
      and is_work_near(project, kind, wish, 2)
      and @has_open_requests
  }

  // It's refused if its own square is taken or claimed, and otherwise only for want of a site.
  spec at_its_square = orders.objection_at(old @promised, kind, wish)
  claim if old @is_spoken_for(wish) {
    result == some(:spoken_for)
  } else if at_its_square is not none {
    result == at_its_square
  } else if nearest is none {
    result is some(:no_stone | :no_site)
  } else {
    result is none
  }

  claim follows_plan(Request.work(kind, wish).plan(old @promised), result is none, old self, self)

  if @is_spoken_for(wish) { return :spoken_for }
  if orders.objection_at(@promised, kind, wish) is some(objection) { return objection }
  planner = Planner(@promised)
  plan = planner.work_near(kind, wish, within: tap_reach)
    else return planner.why_no_work(kind, wish, within: tap_reach)

  proof work_has_no_door(plan, kind, wish, tap_reach)
  proof work_is_whole(@promised, plan, kind, wish, tap_reach)
  @promise(plan)
  @has_open_requests = true
  none
}

// Promises one more storey to the tower that this one is part of, as a project of its own.
pub fn Growth.raise(edit self, storey: Spot) -> Objection? {
  proved require raises.is_storey(@promised, storey)
  claim if result is not none { identical(self, old self) }
  claim identical(@town, old @town)
  claim @promised.families == old @promised.families and @heart() == old @heart()

  // An accepted raise puts one storey on that tower's belfry for 4 blocks, and changes no other.
  spec top = raises.raise_from(old @promised, storey).spot
  claim if result is none {
    top.x == storey.x
      and meaning.is_raise((old @promised).layout, top, :belfry)
      and @queue == old @queue + [Placement { spot: top, piece: :belfry }]
      and adds((old @promised).layout, @promised.layout, top, :belfry)
      and @promised.quarry == old @promised.quarry - 4
      and @has_open_requests
  }

  // The law answers it, unless it's lawful but would cut off the way to column 44.
  claim if result == some(:loses_summit) {
    raises.answers_raise(none, old @promised, top)
      and not is_possible(old @promised, [Placement { spot: top, piece: :belfry }])
  } else {
    raises.answers_raise(result, old @promised, top)
  }

  claim follows_plan(Request.raise(storey).plan(old @promised), result is none, old self, self)

  if raises.objection_to_tap(@promised, storey) is some(objection) { return objection }
  spec earlier = @promised
  raise = raises.raise_from(@promised, storey)
  @promise([raise])
  proof raise_adds_one(earlier, raise, @promised)
  @has_open_requests = true
  none
}

// ## Before a tap

// Works out what a request would build, unless that's known already.
pub fn Growth.look_ahead(edit self, request: Request) {
  proved require @is_founded()
  claim has_only_looked(self, old self) and @plan_seen_for(request) == request.plan(@promised)

  if @preview?.request == request { return }
  @preview = Preview { request, plan: request.plan(@promised) }
}

pub spec fn has_only_looked(later: Growth, earlier: Growth) -> Bool {
  identical(later, Growth { ..earlier, preview: later.preview })
}

// It's none if the request would be refused, or isn't the one that was last looked at.
pub fn Growth.plan_seen_for(self, request: Request) -> List<Placement>? {
  kept = try @preview
  if kept.request == request { kept.plan } else { none }
}

// ## Building and rewinding

// Builds the next piece, and returns it.
pub fn Growth.advance(edit self) -> Placement? {
  // The queue is built in order, and the town begins nothing of its own until it's empty.
  claim if old @queue.first() is some(next) { result == next and @queue == (old @queue)[1..] }
  claim if result is some(placement) { @town.layout.pieces.get(placement.spot) == placement.piece }
  claim if result is none or not old @queue.is_empty() { identical(@promised, old @promised) }
  claim @has_open_requests == (old @has_open_requests and not @queue.is_empty())
  claim if result is some(placement) {
    is_queue(old @town, [placement], @town)
  } else {
    identical(@town, old @town)
  }

  if not @is_founded() or @is_finished { return none }
  if @queue.is_empty() {
    plan = @next_project() else {
      @is_finished = true
      return none
    }

    @promise(plan)
  }

  spec before = @town
  placement = build_front(edit @town, edit @queue, @promised)
  prove every earlier in @past { keeps(@town, earlier) } by {
    keeps_in_turn(@town, before, earlier)
  }

  if placement.piece.door() is not none { @rooms_wanted = @rng.between(2, 6) }
  if @queue.is_empty() {
    @has_open_requests = false
  } else if placement.piece.completes_building() {
    // That ends its project, so the next one is now in hand.
    @past.push(@town)
  }

  placement
}

fn build_front(edit town: Town, edit queue: List<Placement>, promised: Town) -> Placement {
  proved require is_queue(town, queue, promised) and not queue.is_empty()
  claim result == (old queue)[0] and queue == (old queue)[1..]
  claim is_queue(old town, [result], town) and is_queue(town, queue, promised)
  claim if is_under_way(old town, old queue) {
    is_under_way(town, queue)
      and (not result.piece.completes_building() or meaning.has_whole_towers(town.layout))
  }

  // The law accepts each waiting piece in its turn.
  claim never panics

  proof front_is_lawful(town, queue, promised)
  spec (earlier, waiting) = (town, queue)
  placement = queue.remove(0)
  route = promised.routes.get(placement.spot) else []
  town.build(placement.spot, placement.piece, route: route) catch _ {
    panic("the promised town was built in this very order")
  }

  proof queue_moves_up(earlier, waiting, town, promised)
  proof stump_moves_up(earlier, waiting, town)
  placement
}

// Takes back the latest project, and its stone goes back to the quarry. Whatever was waiting behind
// it is withdrawn.
pub fn Growth.rewind(edit self) {
  claim if old @past.last() is some(earlier) {
    identical(@town, earlier)
      and identical(@promised, earlier)
      and @past.size == old @past.size - 1
      and not @is_finished
  } else {
    identical(self, old self)
  }

  // Every invitation is withdrawn, and whatever still stands has the claims that it had.
  claim @queue.is_empty() and not @has_open_requests and keeps(old @town, @town)

  // Newcomers go back to gathering by the latest invited family that's left.
  claim @invitations == (old @invitations).filter(it => it.family < @town.families)

  // Withdrawing them takes down no room, and no finished work.
  claim if not (old @queue).is_empty() { has_every_building(@town, old @town) }
  claim never panics

  @town = @past.pop() else return
  families = @town.families
  @invitations.retain(invitation => invitation.family < families)
  (@promised, @preview) = (@town, none)
  @queue = []
  @has_open_requests = false
  @rooms_wanted = 0
  @is_finished = false
}

// Puts a project at the back of the queue.
fn Growth.promise(edit self, take plan: List<Placement>) {
  proved require is_possible(@promised, plan)
  proved require finishes_towers(plan)
  claim @queue == old @queue + plan and is_queue(old @promised, plan, @promised)
  claim raises_a_tower(old @promised, plan) or has_every_building(@promised, old @promised)
  claim keeps_way_to_summit(@promised, old @promised)

  after = town_after(@promised, plan) else panic("the plan was tried on this very town")
  proof queues_join(@town, @queue, @promised, plan, after)
  proof only_a_raise_moves_a_belfry(@promised, plan, after)
  proof towers_stay_whole(@promised, plan, after)
  (@promised, @preview) = (after, none)
  if @queue.is_empty() { @past.push(@town) }
  @queue += plan
  @is_finished = false
}

// The newest family finishes its house first. After that it's mostly a newcomer's turn. The queue
// is empty by now, so all that's promised stands.
fn Growth.next_project(edit self) -> List<Placement>? {
  proved require @queue.is_empty()
  claim if result is some(plan) { is_possible(@promised, plan) and has_no_storey(plan) }

  // A newcomer is a new family, and gathers by the latest invitation.
  claim before Planner.home(family: newcomer, heart: near) {
    newcomer == old @promised.families and near == old @heart()
  }

  (planner, families) = (Planner(@promised), @families())
  if @rooms_wanted > 0 {
    @rooms_wanted -= 1
    if planner.extension(families - 1, edit @rng) is some(plan) { return plan }
  }

  if @rng.chance(0.7) and improvement(planner, families, edit @rng) is some(plan) { return plan }
  if planner.home(families, @heart(), edit @rng) is some(plan) { return plan }
  improvement(planner, families, edit @rng)
}

// Another room or a terrace, for any family that can have one.
fn improvement(planner: Planner, families: Int, edit rng: Rng) -> List<Placement>? {
  claim if result is some(plan) { is_possible(planner.town, plan) and has_no_storey(plan) }

  var turns = List.filled_by(families, family => family)
  rng.shuffle(edit turns)
  if rng.chance(0.85) {
    for family in turns {
      if planner.extension(family, edit rng) is some(plan) { return plan }
    }
  }

  for family in turns {
    if planner.terrace(family) is some(plan) { return plan }
    if planner.extension(family, edit rng) is some(plan) { return plan }
  }

  none
}
