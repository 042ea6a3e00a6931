// Spreads crowded points over a grid, one to a cell. Neighbors make room for each other, so many
// points move a little, where taking turns for the free cells would send the last ones far away.
import ./hall { Point }

data Guest { index: Size, point: Point }

// A rectangle of cells.
data Region { left: Int, bottom: Int, width: Int, height: Int }

// The cell in column 0 and row 0 is the untaught bands'.
fn Region.room(self) -> Int { @width * @height - Int(@left == 0 and @bottom == 0) }

fn Region.is_wide(self) -> Bool { @width >= @height }

// Cuts across the longer side.
fn Region.halves(self) -> (Region, Region) {
  if @is_wide() {
    half = @width / 2
    (Region { ..self, width: half }, Region { ..self, left: @left + half, width: @width - half })
  } else {
    half = @height / 2
    (
      Region { ..self, height: half },
      Region { ..self, bottom: @bottom + half, height: @height - half },
    )
  }
}

// Returns a cell for each point. Both are in columns and rows.
pub fn over_grid(points: [Point], grid_size: Size) -> List<Point> {
  var guests = List.filled_by(points.size, index => Guest { index, point: points[index] })
  share_out(edit guests, Region { left: 0, bottom: 0, width: grid_size, height: grid_size })
  guests.sort_by_int(guest => guest.index)
  guests.map(guest => guest.point)
}

// Each guest goes to the half that it's in. If that's too full, those nearest the cut cross it.
fn share_out(edit guests: [Guest], region: Region) {
  require guests.size <= region.room()

  if guests.is_empty() { return }
  if region.width * region.height == 1 {
    guests[0].point = Point { x: F64(region.left), y: F64(region.bottom) }
    return
  }

  (low, high) = region.halves()
  guests.sort_by(guest => along(region, guest.point))
  cut = along(region, Point { x: F64(high.left), y: F64(high.bottom) }) - 0.5
  in_low = guests.partition_point(guest => along(region, guest.point) < cut)
  count = in_low.clamp(guests.size - high.room(), low.room())
  share_out(edit guests[..count], low)
  share_out(edit guests[count..], high)
}

fn along(region: Region, point: Point) -> F64 {
  if region.is_wide() { point.x } else { point.y }
}
