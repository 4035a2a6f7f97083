// Finds the groups of nearby targets. Two targets are linked if they're within the radius and from
// different proposals, and a group is all the targets that a chain of links joins.
import graph { UnionFind }
import ./catalog { Entry }
import ./space { Cube, Point, Radius }

// `entry` is an index into the catalog. `separation` is the number of arcseconds to the nearest
// target of another proposal.
pub data Member { entry: Size, separation: F64 }

pub data Group { members: List<Member> }

data Spot { entry: Size, point: Point }
data Nearest { entry: Size, squared_distance: i128 }

// The groups, and the members of each, are in the catalog's order.
pub fn find(entries: [Entry], radius: Radius) -> List<Group> {
  points = entries.map(entry => space.point_of(entry.target.position))
  var joined = UnionFind.new(), nearest = List<Nearest?>.filled(entries.size, none)
  for_each_link(entries, points, space.reach_of(radius), (a, b) => {
    _ = joined.union(a, b)
    squared_distance = space.squared_distance(points[a], points[b])
    keep_nearer(edit nearest[a], Nearest { entry: b, squared_distance })
    keep_nearer(edit nearest[b], Nearest { entry: a, squared_distance })
  })

  var members = Map<Size, List<Member>>()
  for entry, label in joined.labels(entries.size) {
    other = nearest[entry] else continue
    separation = space.separation(points[entry], points[other.entry])
    members.get_or_insert(label, []).push(Member { entry, separation })
  }

  members.values().map(list => Group { members: list })
}

fn keep_nearer(edit best: Nearest?, candidate: Nearest) {
  if best is some(held) and held.squared_distance <= candidate.squared_distance { return }
  best = candidate
}

// A proposal's targets are looked up before they're added, so they never meet each other, however
// crowded they are.
fn for_each_link(entries: [Entry], points: [Point], reach: space.Reach, link: fn(Size, Size)) {
  var by_proposal = Map<Size, List<Spot>>()
  for at, entry in entries {
    by_proposal.get_or_insert(entry.proposal, []).push(Spot { entry: at, point: points[at] })
  }

  var earlier = Map<Cube, List<Spot>>()
  for _, spots in by_proposal {
    for spot in spots {
      for cube in space.cubes_around(spot.point, reach) {
        for other in earlier.get(cube) else continue {
          if space.is_near(spot.point, other.point, reach) { link(spot.entry, other.entry) }
        }
      }
    }

    for spot in spots {
      earlier.get_or_insert(space.cube_of(spot.point, reach), []).push(spot)
    }
  }
}
