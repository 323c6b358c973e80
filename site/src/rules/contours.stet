// Joins the pieces of a grid's contours into whole lines.
import ./grid { Dot, Grid, Level, Piece, Triangle }

pub type Step = Int where 1 <= it <= 250

// A closed line ends with the dot that it begins with.
pub data Contour { level: Level, dots: List<Dot> }

pub fn Contour.is_closed(self) -> Bool { @dots.first() == @dots.last() }

// The line as SVG path data, in dots. It isn't smoothed, since smoothed lines could cross.
pub fn Contour.path(self) -> Text {
  var path = ""
  for dot in @dots {
    path.add("{if path.is_empty() { "M" } else { "L" }}{dot.x} {dot.y}")
  }

  path
}

pub spec fn is_piece(grid: Grid, level: Level, piece: Piece) -> Bool {
  any triangle: Triangle { grid.has(triangle) and grid.piece(triangle, level) == piece }
}

// Whether a line is made of nothing but the grid's pieces at its own level.
pub spec fn follows(contour: Contour, grid: Grid) -> Bool {
  every i in 1..contour.dots.size {
    (from, to) = (contour.dots[i - 1], contour.dots[i])
    is_piece(grid, contour.level, Piece { from, to })
      or is_piece(grid, contour.level, Piece { from: to, to: from })
  }
}

// Whether a line comes to no dot twice, except to close a ring that has three sides or more.
pub spec fn is_simple(dots: [Dot]) -> Bool {
  every j in 0..dots.size {
    every i in 0..j {
      dots[i] != dots[j] or (i == 0 and j == dots.size - 1 and j >= 3)
    }
  }
}

pub spec fn share_no_dot(one: [Dot], other: [Dot]) -> Bool {
  every dot in one { not other.has(dot) }
}

pub spec fn keep_apart(one: Contour, other: Contour) -> Bool {
  one.level != other.level or share_no_dot(one.dots, other.dots)
}

pub spec fn all_keep_apart(all: [Contour]) -> Bool {
  every k, one in all {
    every l, other in all { k == l or keep_apart(one, other) }
  }
}

// The grid's contours at every multiple of `step`.
pub fn trace(grid: Grid, step: Step) -> List<Contour> {
  claim every contour in result { contour.level % step == 0 and follows(contour, grid) }
  claim every contour in result { is_simple(contour.dots) }
  claim all_keep_apart(result)

  by_level = pieces_by_level(grid, step)
  var contours = List<Contour>()
  for level, pieces in by_level {
    invariant all_keep_apart(contours)
    invariant every contour in contours { not _rest.has(contour.level) }

    lines = join(pieces).map(dots => Contour { level, dots })
    prove every line in lines { follows(line, grid) }
    contours.append(lines)
  }

  contours.sort_by(contour => contour.level)
  contours
}

spec fn are_pieces(found: Map<Level, List<Piece>>, grid: Grid, step: Step) -> Bool {
  every level, pieces in found {
    level % step == 0 and every piece in pieces { is_piece(grid, level, piece) }
  }
}

fn pieces_by_level(grid: Grid, step: Step) -> Map<Level, List<Piece>> {
  claim are_pieces(result, grid, step)

  var found = Map<Level, List<Piece>>()
  for row in 0..grid.rows {
    for column in 0..grid.columns {
      add_pieces(edit found, grid, Triangle { column, row, is_upper: true }, step)
      add_pieces(edit found, grid, Triangle { column, row, is_upper: false }, step)
    }
  }

  found
}

fn add_pieces(edit found: Map<Level, List<Piece>>, grid: Grid, triangle: Triangle, step: Step) {
  proved require grid.has(triangle) and are_pieces(found, grid, step)
  claim are_pieces(found, grid, step)

  (low, _, high) = grid.corners(triangle)
  for multiple in low.height.floor_div(step * 1000)..high.height.floor_div(step * 1000) {
    level = (multiple + 1) * step
    piece = grid.piece(triangle, level) else panic("a level between two corners has a piece")
    found.get_or_insert(level, []).push(piece)
  }
}

// Each dot has two neighbors, or one where its line leaves the grid.
type Neighbors = Map<Dot, List<Dot>>

spec fn are_linked(pieces: [Piece], from: Dot, to: Dot) -> Bool {
  pieces.has(Piece { from, to }) or pieces.has(Piece { from: to, to: from })
}

fn join(pieces: [Piece]) -> List<List<Dot>> {
  claim every dots in result {
    every i in 1..dots.size { are_linked(pieces, dots[i - 1], dots[i]) }
  }

  claim every dots in result { is_simple(dots) }
  claim every k, one in result {
    every l, other in result { k == l or share_no_dot(one, other) }
  }

  var neighbors = Neighbors()
  for piece in pieces {
    neighbors.get_or_insert(piece.from, []).push(piece.to)
    neighbors.get_or_insert(piece.to, []).push(piece.from)
  }

  // Open lines go first, so that none is begun in its middle.
  var starts = List<Dot>()
  for dot, others in neighbors {
    if others.size == 1 { starts.push(dot) }
  }

  var lines = List<List<Dot>>()
  for start in starts + neighbors.keys() {
    invariant every dot, others in neighbors {
      every other in others { are_linked(pieces, dot, other) }
    }

    invariant every dots in lines {
      every dot in dots { not neighbors.has(dot) }
    }

    if neighbors.has(start) { lines.push(follow(edit neighbors, start)) }
  }

  lines
}

spec fn is_neighbor(neighbors: Neighbors, dot: Dot, other: Dot) -> Bool {
  neighbors.get(dot) is some(others) and others.has(other)
}

// Walks from `start` to the end of its line, and uses up the dots on the way.
fn follow(edit neighbors: Neighbors, start: Dot) -> List<Dot> {
  claim every i in 1..result.size { is_neighbor(old neighbors, result[i - 1], result[i]) }
  claim is_simple(result)
  claim every dot in result { (old neighbors).has(dot) and not neighbors.has(dot) }
  claim every dot, others in neighbors { (old neighbors).get(dot) == others }

  var dots = List<Dot>(), here = start
  loop {
    invariant if dots.last() is some(last) {
      dots[0] == start and is_neighbor(old neighbors, last, here)
    } else {
      here == start
    }

    // A dot leaves the map as it joins the line, so the line can't come to it again.
    invariant every dot in dots { (old neighbors).has(dot) and not neighbors.has(dot) }
    invariant every dot, others in neighbors { (old neighbors).get(dot) == others }

    others = neighbors.swap_remove(here) else panic("a line only goes on to an unused dot")
    dots.push(here)
    here = others.last_where(dot => neighbors.has(dot)) else {
      if dots.size >= 3 and others.has(start) { dots.push(start) }
      return dots
    }
  }
}
