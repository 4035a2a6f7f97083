// Finds the groups of nearby targets. Two targets are linked if they're within the radius and from
// different proposals, and a group is all the targets that a chain of links joins.
import graph { UnionFind }
import ./catalog { Entry }
import ./space { Cube, Point, Radius, Reach }

// `entry` is an index into the catalog. `separation` is the number of arcseconds to the nearest
// target of another proposal.
pub data Member { entry: Size, separation: F64 }

pub data Group { members: List<Member> }

data Spot { entry: Size, point: Point }
data Nearest { entry: Size, squared_distance: i128 }

// What's kept of the links that have been found. `nearest` is none for a target with no link.
type Links { joined: UnionFind, nearest: List<Nearest?> }

// The groups, and the members of each, are in the catalog's order.
pub fn find(entries: [Entry], radius: Radius) -> List<Group> {
  spec chart = Chart { entries, points: points_of(entries), reach: space.reach_of(radius) }

  // A target is only in a group if another proposal has one nearby.
  claim every group in result {
    every member in group.members {
      any other in 0..entries.size { chart.links(member.entry, other) }
    }
  }

  // Nearby targets of different proposals are in one group.
  claim every a in 0..entries.size {
    every b in 0..entries.size {
      if chart.links(a, b) {
        any group in result { group.has(a) and group.has(b) }
      }
    }
  }

  // No target is in two groups.
  claim every i, first in result {
    every j, second in result {
      every member in first.members {
        if second.has(member.entry) { i == j }
      }
    }
  }

  // Only a chain of links joins a group. So however the targets are divided without cutting a link,
  // no group is divided.
  claim every side: List<Bool> {
    if chart.cuts_no_link(side) {
      every group in result {
        every a in group.members {
          every b in group.members { side.get(a.entry) == side.get(b.entry) }
        }
      }
    }
  }

  points = points_of(entries)
  find_links(entries, points, space.reach_of(radius)).groups(points)
}

fn points_of(entries: [Entry]) -> List<Point> {
  entries.map(entry => space.point_of(entry.target.position))
}

fn Links.groups(self, points: [Point]) -> List<Group> {
  proved require @nearest.size == points.size

  claim every group in result {
    every member in group.members { @is_linked(member.entry) }
  }

  claim every group in result {
    every a in group.members {
      every b in group.members { @root(a.entry) == @root(b.entry) }
    }
  }

  claim every a in 0..points.size {
    every b in 0..points.size {
      if @joins(a, b) {
        any group in result { group.has(a) and group.has(b) }
      }
    }
  }

  claim every i, first in result {
    every j, second in result {
      every member in first.members {
        if second.has(member.entry) { i == j }
      }
    }
  }

  var members = Map<Size, List<Member>>()
  for entry, label in @joined.labels(points.size) {
    invariant every root, list in members {
      every member in list { @is_linked(member.entry) and @root(member.entry) == root }
    }

    invariant every at in 0..entry {
      if @is_linked(at) {
        members.get(@root(at)) is some(list) and list.any(member => member.entry == at)
      }
    }

    other = @nearest[entry] else continue
    separation = space.separation(points[entry], points[other.entry])
    members.get_or_insert(label, []).push(Member { entry, separation })
  }

  members.values().map(list => Group { members: list })
}

// A proposal's targets are looked up before they're added, so they never meet each other, however
// crowded they are.
fn find_links(entries: [Entry], points: [Point], reach: Reach) -> Links {
  proved require points.size == entries.size
  spec chart = Chart { entries, points, reach }
  claim result.are_real(chart)
  claim every a in 0..entries.size {
    every b in 0..entries.size {
      if chart.links(a, b) { result.joins(a, b) }
    }
  }

  var links = Links { joined: UnionFind.new(), nearest: List.filled(entries.size, none) }
  var earlier = Map<Cube, List<Spot>>()
  proposals = by_proposal(entries, points)
  for _, spots in proposals {
    invariant every _, list in earlier {
      every spot in list {
        chart.has(spot) and not _rest.has(entries[spot.entry].proposal)
      }
    }

    invariant every at, entry in entries {
      _rest.has(entry.proposal) or holds(earlier, Spot { entry: at, point: points[at] }, reach)
    }

    invariant every a, first in entries {
      every b, second in entries {
        _rest.has(first.proposal)
          or _rest.has(second.proposal)
          or not chart.links(a, b)
          or links.joins(a, b)
      }
    }

    spec before = links
    for done, spot in spots {
      invariant links.are_real(chart) and links.extends(before)
      invariant every linked in spots[..done] {
        every other: Spot {
          if holds(earlier, other, reach) and space.is_near(linked.point, other.point, reach) {
            links.joins(linked.entry, other.entry)
          }
        }
      }

      links.add_neighbors(spot, earlier, reach)
    }

    add_spots(edit earlier, spots, reach)
  }

  links
}

fn by_proposal(entries: [Entry], points: [Point]) -> Map<Size, List<Spot>> {
  proved require points.size == entries.size
  claim every proposal, spots in result {
    every spot in spots {
      spot.entry < entries.size
        and spot.point == points[spot.entry]
        and entries[spot.entry].proposal == proposal
    }
  }

  claim every at, entry in entries {
    result.get(entry.proposal) is some(spots) and spots.has(Spot { entry: at, point: points[at] })
  }

  var found = Map<Size, List<Spot>>()
  for at, entry in entries {
    found.get_or_insert(entry.proposal, []).push(Spot { entry: at, point: points[at] })
  }

  found
}

fn add_spots(edit cubes: Map<Cube, List<Spot>>, spots: [Spot], reach: Reach) {
  claim every spot: Spot {
    if holds(old cubes, spot, reach) or spots.has(spot) { holds(cubes, spot, reach) }
  }

  claim every cube, list in cubes {
    every spot in list {
      spots.has(spot) or ((old cubes).get(cube) is some(had) and had.has(spot))
    }
  }

  for spot in spots {
    cubes.get_or_insert(space.cube_of(spot.point, reach), []).push(spot)
  }
}

// Links the spot to all that are near it in the cubes.
fn Links.add_neighbors(edit self, spot: Spot, cubes: Map<Cube, List<Spot>>, reach: Reach) {
  claim @extends(old self)
  claim every other: Spot {
    if holds(cubes, other, reach) and space.is_near(spot.point, other.point, reach) {
      @joins(spot.entry, other.entry)
    }
  }

  claim every chart: Chart {
    if chart.reach == reach and (old self).are_real(chart) and chart.are_rivals(spot, cubes) {
      @are_real(chart)
    }
  }

  around = space.cubes_around(spot.point, reach)
  for done, cube in around {
    invariant every searched in around[..done] {
      if cubes.get(searched) is some(others) { @joins_near(spot, others, reach) }
    }

    @add_near(spot, cubes.get(cube) else continue, reach)
  }

  prove every other: Spot {
    if space.is_near(spot.point, other.point, reach) {
      around.has(space.cube_of(other.point, reach))
    }
  } by {
    space.neighbors_are_in_the_cubes_around(spot.point, other.point, reach)
  }
}

fn Links.add_near(edit self, spot: Spot, others: [Spot], reach: Reach) {
  claim @extends(old self) and @joins_near(spot, others, reach)
  claim every chart: Chart {
    if chart.reach == reach
        and (old self).are_real(chart)
        and others.all(other => chart.is_rival(spot, other)) {
      @are_real(chart)
    }
  }

  for other in others {
    if space.is_near(spot.point, other.point, reach) { @add(spot, other) }
  }
}

fn Links.add(edit self, a: Spot, b: Spot) {
  claim @extends(old self) and @joins(a.entry, b.entry)
  claim every chart: Chart {
    if (old self).are_real(chart) and chart.links(a.entry, b.entry) { @are_real(chart) }
  }

  _ = @joined.union(a.entry, b.entry)
  squared_distance = space.squared_distance(a.point, b.point)
  keep_nearer(edit @nearest[a.entry], Nearest { entry: b.entry, squared_distance })
  keep_nearer(edit @nearest[b.entry], Nearest { entry: a.entry, squared_distance })
}

fn keep_nearer(edit best: Nearest?, candidate: Nearest) {
  if best is some(held) and held.squared_distance <= candidate.squared_distance { return }
  best = candidate
}

// The rest defines the terms of the claims above.

// The catalog, with each entry's point.
spec data Chart { entries: List<Entry>, points: List<Point>, reach: Reach }

spec fn Chart.links(self, a: Int, b: Int) -> Bool {
  0 <= a < @entries.size
    and 0 <= b < @entries.size
    and @points.size == @entries.size
    and @entries[a].proposal != @entries[b].proposal
    and space.is_near(@points[a], @points[b], @reach)
}

spec fn Chart.cuts_no_link(self, side: [Bool]) -> Bool {
  every a in 0..@entries.size {
    every b in 0..@entries.size {
      if @links(a, b) { side.get(a) == side.get(b) }
    }
  }
}

spec fn Chart.has(self, spot: Spot) -> Bool {
  spot.entry < @entries.size and @points.size == @entries.size and spot.point == @points[spot.entry]
}

spec fn Chart.is_rival(self, a: Spot, b: Spot) -> Bool {
  @has(a) and @has(b) and @entries[a.entry].proposal != @entries[b.entry].proposal
}

spec fn Chart.are_rivals(self, spot: Spot, cubes: Map<Cube, List<Spot>>) -> Bool {
  every _, others in cubes {
    every other in others { @is_rival(spot, other) }
  }
}

pub spec fn Group.has(self, entry: Int) -> Bool { @members.any(member => member.entry == entry) }

spec fn holds(cubes: Map<Cube, List<Spot>>, spot: Spot, reach: Reach) -> Bool {
  cubes.get(space.cube_of(spot.point, reach)) is some(spots) and spots.has(spot)
}

spec fn Links.root(self, entry: Int) -> Int { @joined.smallest_in_set(entry) }

spec fn Links.is_linked(self, entry: Int) -> Bool {
  0 <= entry < @nearest.size and @nearest[entry] is not none
}

spec fn Links.joins(self, a: Int, b: Int) -> Bool {
  @is_linked(a) and @is_linked(b) and @root(a) == @root(b)
}

spec fn Links.joins_near(self, spot: Spot, others: [Spot], reach: Reach) -> Bool {
  every other in others {
    if space.is_near(spot.point, other.point, reach) { @joins(spot.entry, other.entry) }
  }
}

spec fn Links.extends(self, before: Links) -> Bool {
  @nearest.size == before.nearest.size and every a in 0..@nearest.size {
    every b in 0..@nearest.size {
      if before.joins(a, b) { @joins(a, b) }
    }
  }
}

// Whether it only has what the chart's links give it.
spec fn Links.are_real(self, chart: Chart) -> Bool {
  @nearest.size == chart.entries.size
    and (every at, nearest in @nearest {
      if nearest is some(other) { chart.links(at, other.entry) }
    })
    and every side: List<Bool> {
      if chart.cuts_no_link(side) {
        every at in 0..@nearest.size { side.get(@root(at)) == side.get(at) }
      }
    }
}
