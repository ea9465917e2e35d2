// The villagers as they're seen.
import shading { Quad, Rgb, Rgba, Vec2, random, rgb, sin, vec2 }
import ../villagers { Villager }
import ./brush { Brush }
import ./colors { iron, whitewash }
import ./light { Light, lamplight }

const coats = [
  rgb(0.75, 0.02, 0.02),
  rgb(0.02, 0.1, 0.55),
  whitewash,
  rgb(0.01, 0.3, 0.2),
  rgb(0.9, 0.5, 0.01),
]

const straw = rgb(0.85, 0.68, 0.3)

// `stride` runs from -1 to 1 as the legs swing.
pub data Figure { feet: Vec2, height: F32, stride: F32, coat: Rgb, skin: Rgb, has_hat: Bool }

pub fn of(people: [Villager], time: F32) -> List<Figure> {
  people.filter_map(person => {
    feet = try person.place_at(time)
    is_resting = person.place_at(time + 0.1) == feet
    Figure {
      feet,
      height: if person.number % 3 == 2 { 0.42 } else { 0.58 },
      stride: if is_resting { 0.3 } else { sin(time * person.speed * 10) },
      coat: coats[person.number % coats.size],
      skin: rgb(0.8, 0.5, 0.33).mix(rgb(0.25, 0.11, 0.05), random(person.number)),
      has_hat: person.number % 2 == 0,
    }
  })
}

pub fn Figure.quad(self) -> Quad { Quad.square(@feet + vec2(0, 0.3), 0.6) }

pub fn Figure.color_at(self, place: Vec2, light: Light) -> Rgba {
  var brush = Brush.scaled(place - @feet, @height, light)
  hip = vec2(0, 0.4)
  legs = min(
    brush.line(hip, vec2(@stride * 0.16, 0.04), 0.05),
    brush.line(hip, vec2(@stride * -0.16, 0.04), 0.05),
  )
  brush.paint(min(legs, brush.archway(0, 0.25, 0.76, 0.18)), iron)
  brush.paint(brush.archway(0, 0.27, 0.74, 0.16), @coat)
  brush.paint(brush.disc(0, 0.87, 0.13), iron)
  brush.paint(brush.disc(0, 0.83, 0.11), @skin)
  if @has_hat {
    brush.paint(min(brush.box(-0.22, 0.89, 0.22, 0.94), brush.archway(0, 0.9, 1.04, 0.12)), straw)
  }

  brush.shine(brush.disc(0.24, 0.4, 0.07), lamplight, opacity: light.night)
  brush.glow(0.24, 0.4, 0.75, lamplight * (light.night * 0.5))
  brush.color
}
