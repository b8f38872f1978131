import random

fn zone_at(x: Int, y: Int, spread: Int = 0) -> Zone {
  Zone { west: x - spread, east: x + spread, south: y - spread, north: y + spread }
}

fn eased_at_origin(need: F64, x: F64, y: F64, radius: F64) -> F64 {
  View([Focus { x, y, radius }]).ease(need, zone_at(0, 0))
}

fn is_just_over(found: F64, exact: F64) -> Bool { exact <= found <= exact * 1.000000001 }

test "a need is divided by the least looseness in the zone" {
  view = View([Focus { x: 32.0, y: 42.0, radius: 5.0 }, Focus { x: -100.0, y: 0.0, radius: 1.0 }])
  expect is_just_over(view.ease(8.0, zone_at(0, 0, 2)), 0.8)
  expect is_just_over(view.ease(8.0, zone_at(-96, 1, 2)), 4.0)
  expect View.ordinary().ease(8.0, zone_at(0, 0)) == 8.0
}

test "a need isn't eased within a radius, even at its very edge" {
  unit = each(1.0, 3.0, 7.0, 1.0e15 + 1.0, (2.0).powi(200), (2.0).powi(1020))
  need = each(0.5, 7.0, 4_294_967_295.0)
  expect eased_at_origin(need, 3.0 * unit, -4.0 * unit, each(5.0 * unit, F64.infinity())) == need
}

test "distances and loosenesses may be more than a float can hold" {
  most = F64.max_value()
  expect is_just_over(eased_at_origin(8.0, most, -most, most), 32.0.sqrt())
  expect is_just_over(eased_at_origin(8.0, 3.0e200, 4.0e200, 1.0e199), 0.16)
  expect is_just_over(eased_at_origin(4.0e9, each(1.0e20, -1.0e20), 0.0, 1.0e-300), 4.0e-311)
  expect is_just_over(eased_at_origin(4.0e9, 0.0, 1.0e300, 1.0e-20), 4.0e-311)
  expect eased_at_origin(8.0, most, most, F64.infinity()) == 8.0
}

test "however far off a focus is, only a need of 0 is eased to 0, and an infinite one isn't eased" {
  expect eased_at_origin(8.0, 1.0e300, 1.0, 1.0e-300) == 5.0e-324
  need = each(0.0, F64.infinity())
  expect eased_at_origin(need, 1.0e300, 1.0, each(1.0e-300, F64.infinity())) == need
}

test "a greater need in a zone around this one is never eased to less" (
  focus: Focus,
  x: i32,
  y: i32,
  need: u32,
  more: u8,
) {
  view = View([focus]) catch _ { return }
  expect view.ease(F64(need), zone_at(x, y, 2))
    <= view.ease(F64(need) + F64(more), zone_at(Int(x) + 1, y, 3))
}

// Makes up focuses along a line, at any scale. Unless they stray far from it, or their radiuses
// vary, many of them nearly tie.
fn made_up_crowd(edit rng: random.Rng, x: Int, y: Int) -> List<Focus> {
  distance = (10.0).powi(if rng.chance(0.9) { rng.between(0, 12) } else { rng.between(13, 300) })
  length = distance * (10.0).powi(rng.between(-12, 1))
  stray = if rng.chance(0.5) { 0.0 } else { length * (10.0).powi(rng.between(-6, 0)) }
  (angle, variety) = (7.0 * rng.float(), [0.0, 1.0e-15, 0.999][rng.below(3)])
  var focuses = List<Focus>()
  for _ in 0..rng.between(1, 150) {
    (ahead, aside) = (length * (rng.float() - 0.5), distance + stray * (rng.float() - 0.5))
    focuses.push(Focus {
      x: F64(x) + ahead * angle.cos() - aside * angle.sin(),
      y: F64(y) + ahead * angle.sin() + aside * angle.cos(),
      radius: distance / 10.0 * (1.0 - variety * rng.float()),
    })
  }

  focuses
}

fn check_against_each_alone(focuses: [Focus], need: F64, zones: [Zone]) {
  (view, alone) = (View(focuses), focuses.map(focus => View([focus])))
  for zone in zones {
    expect view.ease(need, zone) == alone.map(one => one.ease(need, zone)).max()
  }
}

test "many focuses leave exactly as much of a need as the best of them alone" (seed: u32) {
  var rng = random.new(seed)
  reach = 1 << rng.below(47)
  (x, y) = (rng.between(-reach, reach), rng.between(-reach, reach))
  zones = List.filled_by(8, i => zone_at(x + i * i, y - i, i % 4))
  check_against_each_alone(made_up_crowd(edit rng, x, y), 1.0 + 99.0 * rng.float(), zones)
}

test "the bounds of a line at any angle are only just nearer than the line is" {
  (run, rise) = each((3, 4), (4, 3), (-3, 4), (4, -3))
  line =
    List.filled_by(41, i => Focus { x: F64(run * (i - 20)), y: F64(rise * (i - 20)), radius: 1.0 })
  zone = zone_at(200 * rise, -200 * run)
  expect 999.999 <= Bounds(line).distance_to(zone) <= 1000.0
}

fn depth_of(tree: Tree) -> Int {
  :fork(first, second) = tree else return 0
  1 + max(depth_of(first.tree), depth_of(second.tree))
}

test "the tree stays shallow when each focus is twice as far as the last" {
  focuses = List.filled_by(1024, i => Focus { x: (2.0).powi(i - 930), y: 5.0, radius: 1.0 })
  expect depth_of(View(focuses).tree) <= 30
  check_against_each_alone(focuses, 8.0, [zone_at(0, 0), zone_at(1 << 40, 0, 2)])
}

test "a refusal says what's wrong with the focuses" {
  expect "{FocusError.no_focuses}" == "there has to be at least one focus"
  expect "{FocusError.bad_focus(2)}"
    == "focus 2 has to have a finite x and y, and a radius that's more than 0"
}
