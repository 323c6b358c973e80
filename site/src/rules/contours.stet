// Joins the pieces of a grid's contours into whole lines.
import ./grid { Dot, Grid, Level, Piece, Triangle }

pub type Step = Int where 1 <= it <= 250

// A closed line ends with the dot that it begins with.
pub data Contour { level: Level, dots: List<Dot> }

pub fn Contour.is_closed(self) -> Bool { @dots.first() == @dots.last() }

// The line as SVG path data, in dots. It isn't smoothed, since smoothed lines could cross.
pub fn Contour.path(self) -> Text {
  var path = ""
  for dot in @dots {
    path.add("{if path.is_empty() { "M" } else { "L" }}{dot.x} {dot.y}")
  }

  path
}

// The grid's contours at every multiple of `step`.
pub fn trace(grid: Grid, step: Step) -> List<Contour> {
  claim every contour in result { contour.level % step == 0 }

  var contours = List<Contour>()
  for level, pieces in pieces_by_level(grid, step) {
    for dots in join(pieces) { contours.push(Contour { level, dots }) }
  }

  contours.sort_by(contour => contour.level)
  contours
}

fn pieces_by_level(grid: Grid, step: Step) -> Map<Level, List<Piece>> {
  claim every level, _ in result { level % step == 0 }

  var found = Map<Level, List<Piece>>()
  for row in 0..grid.rows {
    for column in 0..grid.columns {
      for is_upper in [true, false] {
        add_pieces(edit found, grid, Triangle { column, row, is_upper }, step)
      }
    }
  }

  found
}

fn add_pieces(edit found: Map<Level, List<Piece>>, grid: Grid, triangle: Triangle, step: Step) {
  (low, _, high) = grid.corners(triangle)
  for multiple in low.height.floor_div(step * 1000) + 1..=high.height.floor_div(step * 1000) {
    level = multiple * step
    piece = grid.piece(triangle, level) else panic("a level between two corners has a piece")
    found.get_or_insert(level, []).push(piece)
  }
}

// Each dot has two neighbors, or one where its line leaves the grid.
fn join(pieces: [Piece]) -> List<List<Dot>> {
  var neighbors = Map<Dot, List<Dot>>()
  for piece in pieces {
    neighbors.get_or_insert(piece.from, []).push(piece.to)
    neighbors.get_or_insert(piece.to, []).push(piece.from)
  }

  // Open lines go first, so that none is begun in its middle.
  var starts = neighbors.keys()
  starts.sort_by(dot => neighbors[dot].size)

  var lines = List<List<Dot>>()
  for start in starts {
    if not neighbors[start].is_empty() { lines.push(follow(edit neighbors, start)) }
  }

  lines
}

// Walks from `start` to the end of its line, and uses up the pieces on the way.
fn follow(edit neighbors: Map<Dot, List<Dot>>, start: Dot) -> List<Dot> {
  var dots: List<Dot> = [start], here = start
  loop {
    next = neighbors[here].pop() else return dots
    neighbors[next].retain(dot => dot != here)
    dots.push(next)
    here = next
  }
}
