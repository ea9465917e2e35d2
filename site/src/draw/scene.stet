// Draws the world from far to near.
import browser
import gpu
import graphics { Frame, RenderPass }
import shading { black, transparent }
import ../world { World }
import ./figures
import ./harbor
import ./hill
import ./light { Light }
import ./marks
import ./masonry
import ./quarry
import ./sea
import ./sky

pub fn draw(world: World, canvas: HTMLCanvasElement) {
  var frame = Frame.new(canvas)
  view = world.camera.view()
  light = Light(world.clock(), pixel: view.size.x / F32(frame.width))
  scene = frame.render_to_texture(frame.width, frame.height, transparent, (edit pass) => {
    pass.camera = view
    draw_land(edit pass, world, light)
    draw_quarry(edit pass, world, light)
    draw_town(edit pass, world, light)
    draw_harbor(edit pass, world, light)
    draw_deliveries(edit pass, world, light)
    draw_claims(edit pass, world, light)
    draw_villagers(edit pass, world, light)
  })

  frame.render_to_screen(black, (edit pass) => {
    pass.camera = view
    pass.fill(pixel => {
      at = pixel.position_2d()
      if at.y > sea.level {
        scene.sample(pixel.uv).rgb()
      } else {
        sea.color_at(at, scene, view, light)
      }
    })
  })
}

fn draw_land(edit pass: RenderPass, world: World, light: Light) {
  profile = hill.profile_of(world.growth.town.layout.slope)
  pass.fill(pixel => {
    at = pixel.position_2d()
    woods = hill.with_woods(sky.color_at(at, light), at, profile.items(), light)
    hill.with_rock(woods, at, profile.items(), light)
  })
}

fn draw_quarry(edit pass: RenderPass, world: World, light: Light) {
  pass.draw_quads(
    gpu.Buffer.of([F32(world.growth.town.quarry)]),
    :premultiplied,
    _ => quarry.quad(),
    (pixel, stone_left) => quarry.color_at(pixel.position_2d(), stone_left, light),
  )
}

fn draw_deliveries(edit pass: RenderPass, world: World, light: Light) {
  blocks = gpu.Buffer.of(quarry.blocks_in_flight(world))
  pass.draw_quads(blocks, :alpha, block => block, (pixel, _) => quarry.block_color(pixel.uv, light))
}

fn draw_town(edit pass: RenderPass, world: World, light: Light) {
  pass.draw_quads(
    gpu.Buffer.of(world.picture.tiles),
    :premultiplied,
    tile => masonry.quad(tile),
    (pixel, tile) => masonry.color_at(tile, pixel.position_2d(), light),
  )
}

fn draw_harbor(edit pass: RenderPass, world: World, light: Light) {
  pass.draw_quads(
    gpu.Buffer.of(harbor.props(world.growth.families(), light)),
    :premultiplied,
    prop => prop.quad(),
    (pixel, prop) => prop.color_at(pixel.position_2d(), light),
  )
}

fn draw_claims(edit pass: RenderPass, world: World, light: Light) {
  pass.draw_quads(
    gpu.Buffer.of(marks.of(world)),
    :premultiplied,
    mark => mark.quad(),
    (pixel, mark) => mark.color_at(pixel.position_2d(), light),
  )
}

fn draw_villagers(edit pass: RenderPass, world: World, light: Light) {
  pass.draw_quads(
    gpu.Buffer.of(figures.of(world.picture.villagers, light.time)),
    :premultiplied,
    figure => figure.quad(),
    (pixel, figure) => figure.color_at(pixel.position_2d(), light),
  )
}
