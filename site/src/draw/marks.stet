// Shows the claims: a window's as a fan of light with a faint shaft above it, a work's sky as
// a band of violet, and a route as a dotted line. Plots that are about to be built on are outlined,
// and so are those that a tap would promise, and the keyboard's cursor.
import shading { Quad, Rgb, Rgba, Vec2, black, fract, rgb, saturate, smoothstep, vec2, white }
import ../claims { Claim }
import ../places { middle_of }
import ../rules/grid { Spot }
import ../rules/layout { sky, squares_of, well }
import ../rules/pieces { Outlook, Piece }
import ../rules/town { Town }
import ../walks
import ../world { World }
import ./brush { Brush }
import ./light { Light }

const sunbeam = rgb(1, 0.64, 0.18)
const footpath = rgb(0.35, 1, 0.95)
const open_sky = rgb(0.5, 0.4, 1)
const proposal = rgb(0.55, 1, 0.6)
const protest = rgb(1, 0.06, 0.04)
const dot_spacing: F32 = 0.4

pub type Shape = narrow_wedge | wide_wedge | well | sky | dot | plot | cursor

// At an `emphasis` of 0 a wedge is only a glimmer, and at 1 it's solid and outlined. At 1 a plot is
// bold.
pub data Mark { shape: Shape, at: Vec2, color: Rgb, emphasis: F32, facing: F32 = 1 }

pub fn of(world: World) -> List<Mark> {
  (town, pointed) = (world.growth.promised, world.pointed_claim())
  against_raise = world.claim_against_raise()
  var marks = world.plots().map(spot => {
    plot_mark(spot, town.layout.pieces.get(town.layout.piazza_at(spot) else spot), white)
  })

  for placement in world.outline() else [] {
    marks += squares_of(placement.spot, placement.piece)
      .map(spot => plot_mark(spot, placement.piece, proposal))
  }

  // A square is lit once, however many wells or skies it's in, or they'd add up to a glare.
  var wells = Map<Spot, Rgb>(), skies = Map<Spot, Rgb>()
  for holder, piece in town.layout.pieces {
    if piece is not :room(_) | :piazza | :gateway | :belfry { continue }
    has_landed = world.growth.town.layout.pieces.has(holder) and world.age_of(holder) >= 0
    for held in [Claim.sky(holder), Claim.path(holder)] {
      color = if held is :sky(_) { sunbeam } else { footpath }
      is_chosen = world.shows_claims or (pointed is some(chosen) and chosen.includes(held, town))
      if is_chosen or held == against_raise {
        marks += marks_for(held, world, color, 1)
        for spot in well_of(held, town) { wells[spot] = color }
        for spot in sky_of(held, town) { skies[spot] = open_sky }
      } else if has_landed {
        // A claim also stands out for a few seconds when its room is new, as does a new work's
        // route.
        marks += marks_for(held, world, color, smoothstep(4, 1.5, world.age_of(holder)))
      }
    }
  }

  if world.protest() is some(held) {
    marks += marks_for(held, world, protest, 1)
    for spot in well_of(held, town) { wells[spot] = protest }
    for spot in sky_of(held, town) { skies[spot] = protest }
  }

  if world.pointer is some(:steering(spot)) { marks.push(square_mark(:cursor, spot)) }
  wells.map((spot, color) => Mark { ..square_mark(:well, spot), color })
    + skies.map((spot, color) => Mark { ..square_mark(:sky, spot), color })
    + marks
}

fn sky_of(held: Claim, town: Town) -> List<Spot> {
  :sky(work) = held else return []
  sky(work, town.layout.pieces.get(work) else return [])
}

fn well_of(held: Claim, town: Town) -> List<Spot> {
  :sky(room) = held else return []
  well(room, town.layout.pieces.get(room)?.window() else return [])
}

// The claim may be that of a family whose home doesn't stand yet.
fn marks_for(held: Claim, world: World, color: Rgb, emphasis: F32) -> List<Mark> {
  town = world.growth.promised
  match held {
    :sky(room) => {
      window = town.layout.pieces.get(room)?.window() else return []
      [wedge_mark(room, window, color, emphasis)]
    }
    :path(holder) => dots(town, holder, color, emphasis, world.clock())
    :house(_) | :work(_) => []
  }
}

fn square_mark(shape: Shape, spot: Spot) -> Mark {
  Mark { shape, at: middle_of(spot), color: white, emphasis: 1 }
}

// A home, a piazza or a tower stands out from its stairs and arches.
fn plot_mark(spot: Spot, piece: Piece?, color: Rgb) -> Mark {
  is_main = piece?.door() is not none or piece is some(:piazza | :gateway | :shaft | :belfry)
  Mark { shape: :plot, at: middle_of(spot), color, emphasis: if is_main { 1 } else { 0 } }
}

fn wedge_mark(room: Spot, window: Outlook, color: Rgb, emphasis: F32) -> Mark {
  facing = F32(window.side.step)
  at = vec2(F32(room.x) + 0.5 + facing * 0.5, F32(room.y) + 0.5)
  Mark {
    shape: if window.is_wide { :wide_wedge } else { :narrow_wedge },
    at,
    color,
    emphasis,
    facing,
  }
}

// The dots are measured from the harbor, so that they coincide where routes share a street.
fn dots(town: Town, holder: Spot, color: Rgb, emphasis: F32, time: F32) -> List<Mark> {
  if emphasis == 0 { return [] }
  line = (walks.to_harbor(town, holder) else return []).reversed()
  var marks = List<Mark>()
  while walks.point_along(line, (F32(marks.size) + fract(-time * 2)) * dot_spacing) is some(at) {
    marks.push(Mark { shape: :dot, at: at + vec2(0, 0.24), color, emphasis })
  }

  marks
}

pub fn Mark.quad(self) -> Quad {
  match @shape {
    :dot => Quad.square(@at, 0.25)
    :well | :sky => Quad.square(@at, 0.5)
    :plot => Quad.square(@at, 0.6)
    :cursor => Quad.square(@at, 0.9)
    else => Quad.rectangle(@at + vec2(@facing, 1.25), vec2(2, 2.6), 0)
  }
}

// The distance to a wedge's edge, from a point that's measured outward and up from its window.
fn wedge_distance(shape: Shape, at: Vec2) -> F32 {
  if shape == :wide_wedge {
    return max(max(-at.x, (at.x - at.y * 2) * 0.447), at.length() - 2.2)
  }

  max(max(-at.x, (at.x - at.y * 0.4) * 0.928), at.length() - 2.48)
}

pub fn Mark.color_at(self, place: Vec2, light: Light) -> Rgba {
  var brush = Brush { at: (place - @at) * vec2(@facing, 1), light }
  match @shape {
    :dot => {
      brush.shine(brush.disc(0, 0, 0.15), @color * 0.06, opacity: @emphasis * 0.7)
      brush.shine(brush.disc(0, 0, 0.11), @color, opacity: @emphasis)
    }
    :well => {
      sides = brush.at.x.abs() - 0.46
      brush.shine(sides, @color, opacity: 0.2 - light.night * 0.14)
      brush.shine(sides.abs() - 0.012, @color, opacity: 0.4 - light.night * 0.2)
    }
    :sky => brush.shine(-1, @color, opacity: 0.4 - light.night * 0.26)
    :plot => {
      square = brush.box(-0.46, -0.46, 0.46, 0.46)
      brush.shine(square, @color, opacity: 0.22 + @emphasis * 0.33)
      brush.shine(
        (square + @emphasis * 0.04).abs() - 0.02 - @emphasis * 0.06,
        @color,
        opacity: 0.85 + @emphasis * 0.15,
      )
    }
    :cursor => {
      frame = brush.box(-0.6, -0.6, 0.6, 0.6).abs()
      brush.shine(frame - 0.18, black)
      brush.shine(frame - 0.09, @color)
    }
    else => @paint_wedge(edit brush)
  }

  brush.color
}

fn Mark.paint_wedge(self, edit brush: Brush) {
  edge = wedge_distance(@shape, brush.at)
  fading = saturate(1 - brush.at.length() / 2.6)
  brush.shine(edge, @color, opacity: @emphasis * (0.3 + fading * 0.5))
  brush.shine((edge + 0.015).abs() - 0.012, @color * 1.5, opacity: @emphasis)
  glimmer = brush.light.cover(edge) * fading * (0.36 - brush.light.night * 0.325) * (1 - @emphasis)
  brush.color += (@color * glimmer).with_alpha(glimmer * 0.5)
}
