// Lays a picture in small tiles, the way a mosaicist would: a row along each side of every outline,
// then rows that echo those, and last of all whatever fills the gaps.
import math { tau }
import ./shape { Glass, Shape }
import ../vector { Vector, xy }

pub const radius = 100.0

const tile_size = 3.5
const grout = 0.42
const echo_rows = 4

// `shade` is from -1 to 1, since no two tiles are quite the same color.
pub data Tile { center: Vector, corners: List<Vector>, glass: Glass, shade: F64 }

// Where a tile goes, and which way its row runs.
data Site { center: Vector, along: Vector }

// The sites so far, in square cells so that a site's neighbors are quick to find.
type Bed { cells: List<List<Site>> = List.filled(cells_across * cells_across, []) }

const cell_size = 5.0
const cells_across = 44

fn cell_of(place: Vector) -> Int {
  column = (place.x / cell_size).floor().to_int_clamped() + cells_across / 2
  row = (place.y / cell_size).floor().to_int_clamped() + cells_across / 2
  row * cells_across + column
}

fn Bed.each_near(self, place: Vector, visit: fn(Site)) {
  middle = cell_of(place)
  for row in -1..=1 {
    for column in -1..=1 {
      for site in @cells[middle + row * cells_across + column] { visit(site) }
    }
  }
}

// Adds a site, unless it's off the picture or nearer to another than `gap` tiles.
fn Bed.offer(edit self, site: Site, gap: F64) {
  if site.center.length() > radius - 0.4 * tile_size { return }
  var is_free = true
  @each_near(site.center, other => {
    if vector.distance(other.center, site.center) < gap * tile_size { is_free = false }
  })

  if is_free { @cells[cell_of(site.center)].push(site) }
}

// Later shapes lie over earlier ones.
pub fn lay(shapes: [Shape]) -> List<Tile> {
  var bed = Bed {}
  lay_ring(edit bed, radius - 0.5 * tile_size, 0.9)
  lay_ring(edit bed, radius - 1.5 * tile_size, 0.9)
  edges = List.filled_by(shapes.size, i => visible_edge(shapes[i], shapes[i + 1..])).reversed()
  for row in 0..echo_rows {
    for side in [1.0, -1.0] {
      depth = side * (F64(row) + 0.5) * tile_size
      for edge in edges { lay_row(edit bed, edge, depth) }
    }
  }

  for ring in reverse 0..27 { lay_ring(edit bed, (F64(ring) + 0.07) * tile_size, 0.9) }
  for ring in 0..80 { lay_ring(edit bed, F64(ring) * tile_size / 3.0, 0.76) }
  bed.cells.flat_map(cell => cell.map(site => cut(site, bed, shapes)))
}

// Closely spaced sites along the parts of an outline that show. They run clockwise around it.
fn visible_edge(shape: Shape, above: [Shape]) -> List<Site> {
  outline = if twice_area(shape.outline) > 0.0 { shape.outline } else { shape.outline.reversed() }
  var sites = List<Site>()
  for i, from in outline {
    to = outline[(i + 1) % outline.size]
    along = (to - from).normalize() else continue
    steps = (vector.distance(from, to) / 0.7).ceil().to_int_clamped(1, 1000)
    var shows = true
    for step in 0..steps {
      center = from.mix(to, (F64(step) + 0.5) / F64(steps))
      if step % 5 == 0 { shows = not above.any(other => other.contains(center)) }
      if shows { sites.push(Site { center, along }) }
    }
  }

  sites
}

fn twice_area(outline: [Vector]) -> F64 {
  var sum = 0.0
  for i, corner in outline { sum += corner.cross(outline[(i + 1) % outline.size]) }

  sum
}

// A positive depth is inside the shape.
fn lay_row(edit bed: Bed, edge: [Site], depth: F64) {
  for site in edge {
    bed.offer(Site { ..site, center: site.center + site.along.perpendicular() * depth }, 0.9)
  }
}

fn lay_ring(edit bed: Bed, ring_radius: F64, gap: F64) {
  steps = (tau * ring_radius / (tile_size / 3.0)).ceil().to_int_clamped(1, 1000)
  for step in 0..steps {
    outward = vector.polar(tau * F64(step) / F64(steps))
    bed.offer(Site { center: outward * ring_radius, along: outward.perpendicular() }, gap)
  }
}

// A tile starts as a square that's a little too large, and is nipped to fit between its neighbors.
fn cut(site: Site, bed: Bed, shapes: [Shape]) -> Tile {
  var corners = [xy(1.0, 1.0), xy(-1.0, 1.0), xy(-1.0, -1.0), xy(1.0, -1.0)].map(
    corner => site.center + corner.rotate(site.along) * (0.54 * tile_size)
  )
  bed.each_near(site.center, other => {
    if (other.center - site.center).normalize() is some(outward) {
      corners =
        nipped(corners, site.center.mix(other.center, 0.5) - outward * (grout / 2.0), outward)
    }
  })

  shade = (4375.85 * site.center.dot(xy(12.9898, 78.233)).sin()).floor_mod(2.0) - 1.0
  Tile { center: site.center, corners, glass: glass_at(site.center, shapes), shade }
}

// What's left of a convex outline after cutting off all that's `outward` of a place.
fn nipped(outline: [Vector], place: Vector, outward: Vector) -> List<Vector> {
  var kept = List<Vector>()
  for i, from in outline {
    to = outline[(i + 1) % outline.size]
    (before, after) = ((from - place).dot(outward), (to - place).dot(outward))
    if before <= 0.0 { kept.push(from) }
    if before * after < 0.0 { kept.push(from.mix(to, before / (before - after))) }
  }

  kept
}

// Every picture has the same border, and a gold ground unless a shape covers it.
fn glass_at(place: Vector, shapes: [Shape]) -> Glass {
  if place.length() > radius - tile_size { return :gold }
  if place.length() > radius - 2.0 * tile_size { return :ruby }
  shapes.last_where(shape => shape.contains(place))?.glass else :gold
}

// Which patch a tile belongs to. The pieces are curved blades, with ragged edges.
pub fn Tile.piece(self, piece_count: Size) -> Size {
  require piece_count > 0
  claim result < piece_count

  turns = (vector.angle(@center) + 0.011 * @center.length() + 0.05 * @shade) / tau
  (turns.floor_mod(1.0) * F64(piece_count)).floor().to_int_clamped(0, piece_count - 1)
}
