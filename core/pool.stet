// Remembers the edges of a search's seams, in a pool for each side.
//
// The seams soon come to have the same few edges, in different pairs and generations. So each edge
// is only grown once, and only compared with the pattern once.

import ./edge { Trimmer }
import ./expansion { grown, have_rules }
import ./grammar { Id }
import ./reach { reach, reach_of }

// Any amount gives the same answers. Keeping every edge would take the square of a long pattern's
// size, so a pool starts again once it has this many symbols.
pub const pool_room = 1 << 24

// An edge's position in a pool.
pub type Handle = Size

// Each of these is worked out when it's first needed.
data Entry { reach: Size? = none, next: Handle? = none }

// `held` counts the symbols that have been added since it last made room.
pub type Pool {
  pub readonly trimmer: Trimmer,
  room: Size,
  held: u64 = 0,
  edges: Set<List<Id>> = Set(),
  entries: List<Entry> = [],
}
  claim @entries.size == @edges.size
  claim every handle, entry in @entries { is_entry(entry, handle, @edges.keys(), @trimmer) }

spec fn is_entry(entry: Entry, handle: Int, edges: [List<Id>], trimmer: Trimmer) -> Bool {
  edge = edges.get(handle) else return false
  have_rules(trimmer.rules, edge)
    and (if entry.reach is some(known) { known == reach(edge, trimmer.pattern) })
    and if entry.next is some(next) {
      next < edges.size and trimmer.is_edge(edges[next], grown(trimmer.rules, edge, 1))
    }
}

pub spec fn Pool.has(self, handle: Handle) -> Bool { handle < @edges.size }

pub spec fn Pool.edge(self, handle: Handle) -> [Id] {
  if @has(handle) { @edges.key_at(handle) } else { [] }
}

// Whether an earlier pool's handles still mean what they did.
pub spec fn Pool.extends(self, earlier: Pool) -> Bool {
  identical(@trimmer, earlier.trimmer) and every handle: Handle {
    if earlier.has(handle) { @has(handle) and @edge(handle) == earlier.edge(handle) }
  }
}

pub fn Pool.new(take trimmer: Trimmer, room: Size) -> Pool {
  claim identical(result.trimmer, old trimmer)

  Pool { trimmer, room }
}

fn Pool.add(edit self, edge: [Id]) -> Handle {
  proved require have_rules(@trimmer.rules, edge)
  claim @extends(old self) and @has(result) and @edge(result) == edge

  if @edges.position(edge) is some(handle) { return handle }
  @edges.add(edge)
  @entries.push(Entry {})
  @held = @held.saturating_add(u64(edge.size))
  @edges.size - 1
}

pub fn Pool.size_of(self, handle: Handle) -> Size {
  proved require @has(handle)
  claim result == @edge(handle).size

  @edges.key_at(handle).size
}

pub fn Pool.reach(edit self, handle: Handle) -> Size {
  proved require @has(handle)
  claim @extends(old self) and result == reach(@edge(handle), @trimmer.pattern)

  if @entries[handle].reach is some(known) { return known }
  found = reach_of(@edges.key_at(handle), @trimmer.pattern)
  @entries[handle].reach = found
  found
}

// The edge of the next generation.
fn Pool.next(edit self, handle: Handle) -> Handle {
  proved require @has(handle)
  claim @extends(old self) and @has(result)
  claim @trimmer.is_edge(@edge(result), grown(@trimmer.rules, @edge(handle), 1))

  if @entries[handle].next is some(next) { return next }
  next = @add(@trimmer.next(@edges.key_at(handle)))
  @entries[handle].next = next
  next
}

// If the pool is full, this forgets all but two of its edges. It returns their handles.
fn Pool.make_room(edit self, first: Handle, second: Handle) -> (Handle, Handle) {
  proved require @has(first), @has(second)
  claim identical(@trimmer, old @trimmer) and @has(result.0) and @has(result.1)
  claim @edge(result.0) == (old self).edge(first) and @edge(result.1) == (old self).edge(second)

  if @held <= @room { return (first, second) }
  kept = (copy @edges.key_at(first), copy @edges.key_at(second))
  @edges.clear()
  @entries.clear()
  handles = (@add(kept.0), @add(kept.1))

  // Those two don't count, or very long ones would leave it always full.
  @held = 0
  handles
}

// The edges that have been seen on each side of a seam.
pub data Pools { left: Pool, right: Pool }

// The edges of a seam's two words. Each is read away from the seam, so `left` is reversed.
pub spec data Sides { left: List<Id>, right: List<Id> }

// Where those are in the pools.
pub data Handles { left: Handle, right: Handle }

// A seam's sides in the generation that it has reached, and in an earlier one. The pools keep these
// when they make room, and may forget any others.
pub data Trail { now: Handles, saved: Handles }

pub spec fn Pools.have(self, handles: Handles) -> Bool {
  @left.has(handles.left) and @right.has(handles.right)
}

pub spec fn Pools.sides(self, handles: Handles) -> Sides {
  Sides { left: @left.edge(handles.left), right: @right.edge(handles.right) }
}

// Whether these are still for an earlier pair's pattern, and have a trail's edges.
pub spec fn Pools.keep(self, trail: Trail, earlier: Pools) -> Bool {
  identical(@left.trimmer, earlier.left.trimmer)
    and identical(@right.trimmer, earlier.right.trimmer)
    and @have(trail.now)
    and @have(trail.saved)
}

// A trail that's at these two edges, and has saved them too.
pub fn Pools.start_trail(edit self, left: [Id], right: [Id]) -> Trail {
  proved require have_rules(@left.trimmer.rules, left), have_rules(@right.trimmer.rules, right)
  claim @keep(result, old self)
  claim @sides(result.now) == Sides { left, right }
    and @sides(result.saved) == Sides { left, right }

  first = Handles { left: @left.add(left), right: @right.add(right) }
  var trail = Trail { now: first, saved: first }
  @make_room(edit trail)
  trail
}

// Takes a trail on by one generation.
pub fn Pools.advance(edit self, edit trail: Trail) {
  spec before = (old self).sides(old trail.now)
  proved require @have(trail.now), @have(trail.saved)
  claim @keep(trail, old self) and @sides(trail.saved) == (old self).sides(old trail.saved)
  claim @left.trimmer.is_edge(@sides(trail.now).left, grown(@left.trimmer.rules, before.left, 1))
  claim @right.trimmer.is_edge(
    @sides(trail.now).right,
    grown(@right.trimmer.rules, before.right, 1),
  )

  trail.now = Handles { left: @left.next(trail.now.left), right: @right.next(trail.now.right) }
  @make_room(edit trail)
}

// This runs at every step of a seam and seldom has anything to do, so it's inline.
inline fn Pools.make_room(edit self, edit trail: Trail) {
  proved require @have(trail.now), @have(trail.saved)
  claim @keep(trail, old self)
  claim @sides(trail.now) == (old self).sides(old trail.now)
  claim @sides(trail.saved) == (old self).sides(old trail.saved)

  (trail.now.left, trail.saved.left) = @left.make_room(trail.now.left, trail.saved.left)
  (trail.now.right, trail.saved.right) = @right.make_room(trail.now.right, trail.saved.right)
}
