// Makes up an island of four tiles, and prints an SVG map of its mesh. The optional argument is the
// triangle budget.

import markup
import shading
import vectors { Vec2 }

import terrain_mesh { Mesh, Terrain, Tile }

const cells = 256
const meters_per_cell = 20.0

// The height in meters. Anything below sea level is flat water.
fn island(x: Int, y: Int) -> i32 {
  from_center = F64(x - cells).hypot(F64(y - cells)) / F64(cells)
  var height = 400.0 - 1500.0 * from_center
  for span in [128.0, 64.0, 32.0, 16.0, 8.0] {
    at = Vec2 { x: F32(F64(x) / span), y: F32(F64(y) / span) }
    height += 5.5 * span * F64(shading.noise(at))
  }

  i32(height.to_int_clamped(0, 9000))
}

table ground_color(meters: Int) -> (F64, F64, F64) {
  0..=2     => (70.0, 130.0, 180.0)
  3..=60    => (222.0, 205.0, 155.0)
  61..=420  => (110.0, 160.0, 90.0)
  421..=580 => (150.0, 135.0, 110.0)
  else      => (240.0, 240.0, 240.0)
}

// Colors a triangle by the height at its center, and shades it by its slope.
fn draw_triangle(mesh: Mesh, triangle: [u32; 3]) -> Html {
  corners = triangle.map(index => mesh.vertices[index])
  x = F64(corners.sum(corner => corner.x)) / 3.0
  y = F64(corners.sum(corner => corner.y)) / 3.0
  height = mesh.height_at(x, y) else panic("a triangle's center is on the mesh")
  slope = mesh.slope_at(x, y) else panic("a triangle's center is on the mesh")

  light = (0.9 + 0.35 * (slope.x + slope.y) / meters_per_cell).clamp(0.4, 1.05)
  (red, green, blue) = ground_color(height.round().to_int_clamped())
  fill = [red, green, blue].map(level => (level * light).to_int_clamped(0, 255).hex(2)).join("")
  points = corners.map(corner => "{corner.x},{corner.y}").join(" ")
  "<polygon points='{points}' fill='#{fill}'/>"
}

fn main() -> u8 {
  asked = if Env.args().first() is some(arg) { arg.to_int() } else { some(6000) }
  budget = asked else {
    Log.line("the argument has to be a number of triangles")
    return 2
  }

  var tiles = List<Tile>()
  for row in 0..2 {
    for column in 0..2 {
      tiles.push(Tile.sampled(i32(column), i32(row), cells + 1, island))
    }
  }

  terrain = Terrain(tiles)
  mesh = terrain.mesh_of_at_most(budget)
  Log.line("{mesh.triangles.size} triangles are within {mesh.error.to_fixed(1)} m of every sample")

  polygons = mesh.triangles.map(triangle => draw_triangle(mesh, triangle))
  picture: Html = """
    <svg xmlns='http://www.w3.org/2000/svg' width='1024' height='1024' viewBox='0 0 {2 * cells} {2 * cells}'>
    <g stroke='#203040' stroke-opacity='0.4' stroke-width='0.2'>{polygons}</g>
    </svg>
    """

  Console.print(picture.text())
  0
}
