// Finds each flying bird's seven nearest neighbors, however far away they are. The birds are sorted
// by cell on the GPU, so that each need only look at the few dozen around it.
import gpu
import shading { Vec2, abs, clamp, floor }
import ./airspace { Cells }
import ./alarm { watched_count }

pub const nobody = u32.max_value()

// Birds' numbers, nearest first. It ends with `nobody` if too few birds are flying.
pub type Nearest = [u32; watched_count]

pub const alone: Nearest = [nobody; watched_count]

// `at` is measured in cells.
data Entry { at: Vec2, bird: u32 }

// A cell's birds are the entries from its start up to the next cell's.
type Index { cells: Cells, starts: gpu.Buffer<u32>, entries: gpu.Buffer<Entry> }

// `places` has none for a bird that isn't flying, which neither has neighbors nor is one.
pub fn find(places: gpu.Buffer<Vec2?>) -> gpu.Buffer<Nearest> {
  cells = Cells { rows: u32(F32(places.size * 2).sqrt().to_int_clamped(1, 1024)) }
  measured =
    gpu.Buffer.filled_by(places.size, bird => places.items()[bird].map(at => cells.measure(at)))
  (starts, slots) = assign_slots(measured, cells)
  index = Index { cells, starts, entries: fill_slots(measured, slots) }

  // Searching in the sorted order keeps threads that run together in the same part of memory.
  found = gpu.Buffer.filled_by(places.size, slot => index.nearest_to(index.entries.items()[slot]))
  gpu.Buffer.filled_by(places.size, bird => {
    if slots.items()[bird] is some(slot) { found.items()[slot] } else { alone }
  })
}

// A counting sort. It returns where each cell starts in the sorted order, and where each bird goes.
fn assign_slots(measured: gpu.Buffer<Vec2?>, cells: Cells) -> (gpu.Buffer<u32>, gpu.Buffer<u32?>) {
  unranked: u32? = none
  var counts = gpu.Buffer.filled(cells.count() + 1, u32(0))
  var slots = gpu.Buffer.filled(measured.size, unranked)
  counts.scatter_and_fetch_into(
    edit slots,
    (a, b) => a +% b,
    bird => { (Int(cells.holding(try measured.items()[bird])), u32(1)) },
  )

  starts = gpu.scan(
    counts.size,
    u32(0),
    (a, b) => a +% b,
    cell => {
      if cell == 0 { 0 } else { counts.items()[cell - 1] }
    },
  )

  slots.each((bird, edit slot) => {
    if measured.items()[bird] is some(at) and slot is some(rank) {
      slot = starts.items()[cells.holding(at)] + rank
    }
  })

  (starts, slots)
}

fn fill_slots(measured: gpu.Buffer<Vec2?>, slots: gpu.Buffer<u32?>) -> gpu.Buffer<Entry> {
  var order = gpu.Buffer.filled(slots.size, nobody)
  order.scatter(slots.size, min, bird => (Int(try slots.items()[bird]), u32.wrap(bird)))
  gpu.Buffer.filled_by(order.size, slot => {
    bird = order.items()[slot]
    Entry { at: if measured.items().get(bird) is some(some(at)) { at } else { Vec2.zero() }, bird }
  })
}

// The nearest birds that have been met so far, in order, with the squares of their distances.
// `inside` is the searcher's place, moved onto the grid if it's outside.
type Search {
  searcher: Entry,
  inside: Vec2,
  birds: Nearest = alone,
  squares: [F32; watched_count] = [1e30; watched_count],
}

// Works outward a row at a time, until no row could hold a nearer bird.
fn Index.nearest_to(self, searcher: Entry) -> Nearest {
  if searcher.bird == nobody { return alone }
  inside = searcher.at.max(Vec2.zero()).min(Vec2 { x: F32(@cells.columns()), y: F32(@cells.rows) })
  var search = Search { searcher, inside }

  home = @cells.holding(searcher.at)
  (column, home_row) = (home % @cells.columns(), i32(home / @cells.columns()))
  for turn in 0..i32(@cells.rows) * 2 {
    if search.is_beyond_reach(F32(max(turn - 1, 0) / 2), 0) { break }
    row = home_row + (if turn % 2 == 0 { turn / 2 } else { -(turn + 1) / 2 })
    if 0 <= row < i32(@cells.rows) { @search_row(edit search, column, u32(row)) }
  }

  search.birds
}

// Works right and then left from a column, until no cell could hold a nearer bird.
fn Index.search_row(self, edit search: Search, column: u32, row: u32) {
  gap_y = gap_to_cell(search.inside.y, F32(row))
  if search.is_beyond_reach(0, gap_y) { return }

  first_cell = row * @cells.columns()
  middle = @starts.items()[first_cell + column]
  for slot in middle..@starts.items()[first_cell + @cells.columns()] {
    if not @visit(edit search, slot, gap_y) { break }
  }

  for slot in reverse @starts.items()[first_cell]..middle {
    if not @visit(edit search, slot, gap_y) { break }
  }
}

// Returns false if this bird's whole cell is too far away to matter.
fn Index.visit(self, edit search: Search, slot: u32, gap_y: F32) -> Bool {
  other = @entries.items()[slot]
  column = clamp(floor(other.at.x), 0, F32(@cells.columns() - 1))
  if search.is_beyond_reach(gap_to_cell(search.inside.x, column), gap_y) { return false }
  if other.bird != search.searcher.bird { search.consider(other) }
  true
}

fn gap_to_cell(from: F32, cell: F32) -> F32 { max(abs(cell + 0.5 - from) - 0.5, 0) }

fn Search.is_beyond_reach(self, x: F32, y: F32) -> Bool {
  x * x + y * y > @squares[watched_count - 1]
}

// A tie goes to the lower number, so that the order within a cell makes no difference.
fn Search.consider(edit self, other: Entry) {
  var bird = other.bird, square = (other.at - @searcher.at).length_squared()
  if square > @squares[watched_count - 1] { return }
  for k in 0..watched_count {
    is_nearer = if square == @squares[k] { bird < @birds[k] } else { square < @squares[k] }
    (@birds[k], bird) = if is_nearer { (bird, @birds[k]) } else { (@birds[k], bird) }
    (@squares[k], square) = (min(square, @squares[k]), max(square, @squares[k]))
  }
}
