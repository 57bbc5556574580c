import test_tabs { TestColor, wait }
import ../helpers { at_the_quay, load, the_bay }
import ../rules/evening { Evening }
import ../rules/geometry { toward }
import ../rules/market { Fish }
import ../rules/race { Race }
import ./camera
import ./lookout { Lookout, distance_to_line }
import ./sightings

with test_tabs

// A place where the bed is at some level, and one unit's step from there toward deeper water.
data Edge { place: Vector, seaward: Vector }

// This sounds the bed as a keel does, and knows nothing of how its outlines are drawn.
fn edges_at(level: F64) -> List<Edge> {
  var edges = List<Edge>()
  for x in 20..1500 by 20 {
    for quarter in 4 * 270..4 * 985 {
      (place, next) = (at(F64(x), F64(quarter) / 4.0), at(F64(x), F64(quarter + 1) / 4.0))
      if (bay.bed_height(place) > level) == (bay.bed_height(next) > level) { continue }

      fall = at(drop(place, at(0.5, 0.0)), drop(place, at(0.0, 0.5)))
      seaward = fall / fall.length()

      // A crest that has only just reached the level is too small to have an inside.
      if bay.bed_height(place - seaward * 4.0) > level { edges.push(Edge { place, seaward }) }
    }
  }

  edges
}

fn drop(place: Vector, step: Vector) -> F64 {
  bay.bed_height(place - step) - bay.bed_height(place + step)
}

// Boats, smoke, firelight, palms and the jetty are all drawn over the water.
fn is_in_the_open(lookout: Lookout, place: Vector) -> Bool {
  is_smoky = lookout.truth.lit_grills().any(grill => {
    end = grill.place + toward(lookout.wind_at(grill.place).downwind()) * 210.0
    place.distance_to(grill.place) < 70.0 or distance_to_line(place, grill.place, end) < 35.0
  })

  is_under_palms = bay.shoals.any(
    shoal => shoal.ground == :island and place.distance_to(shoal.center - at(0.0, 30.0)) < 48.0
  )
  not (is_smoky or is_under_palms or lookout.is_near_a_boat(place))
    and place.distance_to(bay.landing) > 70.0
}

fn color_off(lookout: Lookout, edge: Edge, units: F64) -> TestColor {
  lookout.color_at(edge.place + edge.seaward * units)
}

// With four baskets, a keel draws 0.7 meters.
fn surf_edges(lookout: Lookout, draft: F64 = 0.7) -> List<Edge> {
  edges_at(lookout.truth.tide() - draft).filter(edge => is_in_the_open(lookout, edge.place))
}

// The line is paler than the water on both sides of it.
fn shows_surf(lookout: Lookout, edge: Edge) -> Bool {
  line = max(color_off(lookout, edge, 0.5).r, color_off(lookout, edge, 1.3).r)
  line >= max(color_off(lookout, edge, -2.0).r, color_off(lookout, edge, 4.0).r) + 25
}

// Coral heads are scattered over a reef's waterline, so this leaves the reefs out.
fn sand_edges(lookout: Lookout) -> List<Edge> {
  reefs = bay.shoals.filter(shoal => shoal.ground == :coral)
  edges_at(lookout.truth.tide()).filter(
    edge => is_in_the_open(lookout, edge.place)
      and reefs.all(reef => reef.center.distance_to(edge.place) > reef.radii.x)
  )
}

fn shows_waterline(lookout: Lookout, edge: Edge) -> Bool {
  (dry, wet) = (color_off(lookout, edge, -2.0), color_off(lookout, edge, 2.0))
  dry.r > dry.g and wet.r < wet.g
}

test "as the tide falls, the surf is where a keel would touch, and the sand is dry above it" {
  set_time_limit(180s)
  var lookout = Lookout(2)
  for minute in [1, 30, 60] {
    lookout.pause_at(minute)
    (surf, sand) = (surf_edges(lookout), sand_edges(lookout))
    expect surf.size > 50 and sand.size > 20
    expect surf.filter(edge => not shows_surf(lookout, edge)) == []
    expect sand.filter(edge => not shows_waterline(lookout, edge)) == []
  }
}

test "with the lightest load or the heaviest, the surf is where that keel would touch" {
  set_time_limit(240s)
  six: List<Fish> = [:kingfish, :kingfish, :tuna, :tuna, :octopus, :octopus]
  (baskets, draft) = each((2, 0.6), (6, 0.8))
  var lookout = Lookout.loaded(1, six[..baskets])
  lookout.pause_at(12)
  surf = surf_edges(lookout, draft: draft)
  expect surf.size > 50 and surf.filter(edge => not shows_surf(lookout, edge)) == []
  expect surf_edges(lookout).any(edge => not shows_surf(lookout, edge))
}

test "at the loading, the surf moves with the load" {
  tab = at_the_quay()

  box = tab.bounding_box(the_bay())
  lens = camera.whole_bay(at(box.width, box.height))

  // At 17:30 on evening 1, the crest of Nyange Bank is under about 0.6 meters of water.
  nyange = bay.shoals[8]
  depth = Race(Evening(1)).tide() - nyange.crest
  pixel = (nyange.center - lens.corner) * lens.pixels_per_unit
  var widths = List<Int>()
  for baskets in ["tuna tuna", "octopus octopus", "snapper snapper"] {
    load(tab, baskets)
    wait(250ms)
    surf = List
      .filled_by(41, i => i)
      .filter(i => tab.color_at(the_bay(), pixel.x + F64(i - 20), pixel.y).r > 200)
    widths.push((surf.last() else 0) - (surf.first() else 0))
  }

  expect 0.55 < depth < 0.65 and widths[0] + 3 < widths[1] and widths[1] + 3 < widths[2]
}

test "on a phone, where the picture follows the boat, the ground stays in its place" {
  set_time_limit(240s)
  var lookout = Lookout(1, window: (390, 800))
  lookout.pause_at(15)
  expect lookout.lens().corner.x > 300.0

  // A pixel is nearly two units here.
  marked = sightings.marker_boxes(lookout)
  var checked = 0
  for edge in sand_edges(lookout) {
    pixels = [-3.0, 3.0].map(units => lookout.pixel_of(edge.place + edge.seaward * units))
    if not pixels.all(
      pixel => 0.0 < pixel.x < lookout.canvas.x and 0.0 < pixel.y < lookout.canvas.y
    ) {
      continue
    }

    if pixels.any(pixel => marked.any(card => card.overlaps(sightings.square(pixel, 1.0)))) {
      continue
    }

    colors = [-3.0, 3.0].map(units => color_off(lookout, edge, units))
    expect colors.map(color => color.r > color.g) == [true, false]
    checked += 1
  }

  expect checked > 20
}
