// A small ray tracer that stands in for a real renderer. It draws a dim room with a sunlit window,
// a mirrored ball and a pure black hearth.

import gainmap { Picture, Rgb, Side }
import parallel

type Vector = [F32; 3]

const wall_distance: F32 = 5.0
const to_sun = unit([0.24, 0.3, 1.0])
const ball_center: Vector = [-0.75, 0.4, 3.6]
const ball_radius: F32 = 0.4

pub fn draw(width: Side, height: Side) -> Picture {
  pixels = parallel.filled_by(width * height, i => {
    // Four rays for each pixel soften its edges, which is what makes them hard for a gain map.
    var color: Rgb = [0.0; 3]
    for ray in 0..4 {
      x = (F32(i % width - width / 2) + 0.5 * F32(ray % 2)) / F32(height)
      y = (F32(height / 2 - i / width) + 0.5 * F32(ray / 2)) / F32(height)
      color = step(color, light_from([0.0, 1.1, 0.0], unit([x, y - 0.05, 1.05])), 0.25)
    }

    color
  })

  Picture { width, height, pixels }
}

fn light_from(eye: Vector, ray: Vector) -> Rgb {
  distance = ball_distance(eye, ray) else return room_light(eye, ray)
  point = step(eye, ray, distance)
  normal = unit(step(point, ball_center, -1.0))
  seen = room_light(point, step(ray, normal, -2.0 * dot(ray, normal)))
  [0.95 * seen[0], 0.8 * seen[1], 0.55 * seen[2]]
}

fn ball_distance(from: Vector, ray: Vector) -> F32? {
  offset = step(ball_center, from, -1.0)
  along = dot(offset, ray)
  depth = along * along - dot(offset, offset) + ball_radius * ball_radius
  if along > 0.0 and depth > 0.0 { along - depth.sqrt() } else { none }
}

// A ray that only grazes the floor or the wall misses it, since sin is NaN that far away.
fn room_light(from: Vector, ray: Vector) -> Rgb {
  if ray[1] < -0.001 {
    point = step(from, ray, -from[1] / ray[1])
    if point[2] < wall_distance { return floor_light(point) }
  }

  if ray[2] < 0.001 { return scaled([1.0, 0.9, 0.8], 0.02 + 0.1 * ray[1].abs()) }
  [x, y, _] = on_wall(from, ray)
  if is_glass(x, y) { return sky_light(ray) }
  if (x + 2.6).hypot(max(y - 0.6, 0.0)) < 0.6 { return [0.0; 3] }
  stripes = 1.0 + 0.12 * (x * 22.0).sin()
  scaled([0.75, 0.9, 0.85], stripes * (0.008 + 0.3 / (2.0 + (x - 1.0).powi(2) + y * y)))
}

fn floor_light(point: Vector) -> Rgb {
  [x, y, _] = on_wall(point, to_sun)
  is_sunlit = is_glass(x, y) and ball_distance(point, to_sun) is none
  board = (point[0] * 5.0).floor()
  grain = 1.0
    + 0.2 * (board * 2.4).sin()
    + 0.08 * (point[0] * 130.0 + 4.0 * (point[2] + board).sin()).sin()
  ambient = 0.015 + 0.2 / (2.0 + point[0].powi(2) + (point[2] - 2.5).powi(2))
  scaled([1.0, 0.58, 0.3], grain * if is_sunlit { 9.0 } else { ambient })
}

fn sky_light(ray: Vector) -> Rgb {
  (x, y) = (ray[0] / ray[2], ray[1] / ray[2])
  ripple = (x * 17.0 + 2.0 * (y * 31.0).sin()).sin() * (y * 47.0 + (x * 23.0).sin()).sin()
  if y < 0.03 + 0.025 * (x * 11.0).sin() { return scaled([0.5, 1.0, 0.3], 14.0 + 5.0 * ripple) }

  from_sun = step(ray, to_sun, -1.0)
  nearness = 0.0004 / dot(from_sun, from_sun)
  if nearness > 1.0 { return [5000.0, 4800.0, 4200.0] }
  step([18.0, 34.0, 70.0], [1.0, 0.9, 0.7], 90.0 * max(ripple, 0.0).powi(2) + 400.0 * nearness)
}

fn is_glass(x: F32, y: F32) -> Bool {
  0.0 < x < 2.4 and 0.4 < y < 3.0 and x.floor_mod(0.8) > 0.06 and (y - 0.4).floor_mod(0.87) > 0.06
}

fn on_wall(from: Vector, ray: Vector) -> Vector {
  step(from, ray, (wall_distance - from[2]) / ray[2])
}

fn step(from: Vector, along: Vector, by: F32) -> Vector {
  [from[0] + along[0] * by, from[1] + along[1] * by, from[2] + along[2] * by]
}

fn scaled(vector: Vector, by: F32) -> Vector { step([0.0; 3], vector, by) }
fn dot(a: Vector, b: Vector) -> F32 { a[0] * b[0] + a[1] * b[1] + a[2] * b[2] }
fn unit(vector: Vector) -> Vector { scaled(vector, 1.0 / dot(vector, vector).sqrt()) }
