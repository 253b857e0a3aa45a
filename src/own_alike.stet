// Finds a look-alike of a teacher's figure. A design that has none is dropped for another, but hers
// can't be, so this goes through sets of pieces in order, and not at random. Only the finished
// look-alike has to keep the rules, so it can lose both sides of a roof.
import ./congruence { is_same_on_own_sheet }
import ./figure { Figure, is_fit_to_print, min_odd_gap }
import ./geometry { Curve, distance }
import ./own_pieces { Piece, Stock, cuts, runs_along }

const max_pieces = 3

// Returns a figure with this many odd junctions that's none of the `taken` ones, if it finds one.
pub fn own_look_alike(base: Figure, odd_count: Int, taken: [Figure]) -> Figure? {
  claim if result is some(figure) { is_wanted(figure, odd_count) }

  stock = Stock.of(base)

  // A piece that crosses a line could be taken for several, so those are a last resort.
  for may_cross in [false, true] {
    search = Search { base, odd: base.network.odd_points(), stock, odd_count, taken, may_cross }
    pool = stock.pieces.filter(piece => may_cross or not piece.crosses)
    for count in 1..=max_pieces {
      if search.extended([], pool, count) is some(figure) { return figure }
    }
  }

  none
}

pub spec fn is_wanted(figure: Figure, odd_count: Int) -> Bool {
  figure.odd_count() == odd_count and is_fit_to_print(figure)
}

// `odd` has the base's odd junctions, and `odd_count` is how many the look-alike should have.
data Search {
  base: read Figure,
  odd: List<Int>,
  stock: read Stock,
  odd_count: Int,
  taken: [Figure],
  may_cross: Bool,
}

// Adds `count` of the pool's pieces to those that are chosen. It tries every set of earlier pieces
// before any set that has a later one.
fn Search.extended(self, chosen: [Piece], pool: [Piece], count: Size) -> Figure? {
  claim if result is some(figure) { is_wanted(figure, @odd_count) }

  if count == 0 { return @finished(chosen) }
  var earlier = List<Piece>()
  for piece in pool {
    more = chosen + [piece]
    if not @can_reach_count(more, count - 1) { continue }
    if chosen.any(other => @clash(piece, other)) { continue }
    if piece.change is :add(_) and not @has_room_for(more) { continue }
    if @extended(more, earlier, count - 1) is some(figure) { return figure }
    earlier.push(piece)
  }

  none
}

// Says from the pieces' ends alone whether `to_come` more could finish the job, which is much
// quicker than making the figure. Each piece changes the number of odd junctions by at most two.
fn Search.can_reach_count(self, chosen: [Piece], to_come: Size) -> Bool {
  var odd = copy @odd
  for piece in chosen {
    for end in [piece.ends.from, piece.ends.to] {
      if odd.find(end) is some(index) { _ = odd.swap_remove(index) } else { odd.push(end) }
    }
  }

  lacking = @odd_count - odd.size
  if lacking.abs() > 2 * to_come { return false }
  if lacking < 2 * to_come { return true }

  // Any pieces to come have to make new odd junctions, so these ones are final.
  odd.all(one => {
    not @is_loose_end(one, chosen) and odd.all(other => {
      one == other
        or distance(@stock.landings[one].point, @stock.landings[other].point) >= min_odd_gap
    })
  })
}

fn Search.is_loose_end(self, landing: Int, chosen: [Piece]) -> Bool {
  network = @base.network
  if landing >= network.point_count { return false }
  gained = chosen.sum(piece => match piece.change {
    :add(_) => piece.ends.ends_at(landing)
    :remove(lines) => -lines.sum(line => network.lines[line].ends_at(landing))
  })

  network.lines_meeting_at(landing) + gained == 1
}

fn Search.clash(self, one: Piece, other: Piece) -> Bool {
  match (one.change, other.change) {
    (:add(a), :add(b)) => runs_along(a, b) or (not @may_cross and (cuts(a, b) or cuts(b, a)))
    (:remove(a), :remove(b)) => a.any(line => b.has(line))
    else => false
  }
}

// Whether the added pieces keep clear of each other, and of all the base's lines.
fn Search.has_room_for(self, chosen: [Piece]) -> Bool {
  _ = Figure.of(@base.curves + added_by(chosen)) catch _ { return false }
  true
}

fn added_by(chosen: [Piece]) -> List<Curve> {
  chosen.filter_map(piece => if piece.change is :add(added) { added } else { none })
}

fn Search.finished(self, chosen: [Piece]) -> Figure? {
  claim if result is some(figure) { is_wanted(figure, @odd_count) }

  var curves = added_by(chosen)
  for line, curve in @base.curves {
    if not chosen.any(piece => piece.change is :remove(lines) and lines.has(line)) {
      curves.push(curve)
    }
  }

  figure = Figure.of_own(curves) catch _ { return none }
  is_new = not @taken.any(other => is_same_on_own_sheet(other, figure))
  if figure.odd_count() == @odd_count and is_new { figure } else { none }
}
