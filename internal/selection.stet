// Chooses the states to remember. After those that are required, it keeps taking the state that's
// farthest from all that it has, so a rare way of running is covered as well as a common one.

const lanes = 8

// States one after another, each padded with zeros to whole vectors.
pub type Points { pub readonly count: Size, width: Size, values: List<F32> }

pub fn Points.new(count: Size, sensor_count: Size, value: fn(Size, Size) -> F32) -> Points {
  width = sensor_count.round_up(lanes)
  var values = List.filled(count * width, F32(0))
  for point in 0..count {
    for sensor in 0..sensor_count { values[point * width + sensor] = value(point, sensor) }
  }

  Points { count, width, values }
}

inline fn Points.squared_distance(self, a: Size, b: Size) -> F32 {
  xs = @values[a * @width..][..@width]
  ys = @values[b * @width..][..@width]
  var sums = [F32(0); lanes], at: Size = 0
  while at + lanes <= xs.size {
    for lane in 0..lanes {
      difference = xs[at + lane] - ys[at + lane]
      sums[lane] += difference * difference
    }

    at += lanes
  }

  ((sums[0] + sums[4]) + (sums[2] + sums[6])) + ((sums[1] + sums[5]) + (sums[3] + sums[7]))
}

// A point, and its squared distance from the center of its cluster.
data Member { point: Size, distance: F32 }

// A chosen point, and the points that are nearer to it than to any other.
type Cluster { center: Size, members: List<Member>, farthest: Member }

fn Cluster.around(center: Size) -> Cluster {
  Cluster { center, members: [], farthest: Member { point: center, distance: 0.0 } }
}

// A tie goes to the earlier point, so that the order of a cluster's members doesn't matter.
fn Member.is_beyond(self, other: Member) -> Bool {
  @distance > other.distance or (@distance == other.distance and @point < other.point)
}

fn Cluster.add(edit self, member: Member) {
  @members.push(member)
  if member.is_beyond(@farthest) { @farthest = member }
}

// Returns the required points, and then others until there are `limit` or only copies are left.
pub fn choose(points: Points, required: [Size], limit: Size) -> List<Size> {
  require 1 <= required.size <= limit

  claim required.size <= result.size <= limit
  claim result[..required.size] == required

  var chosen = copy required, clusters: List<Cluster> = [Cluster.around(required[0])]
  for point in 0..points.count {
    clusters[0].add(Member { point, distance: points.squared_distance(point, required[0]) })
  }

  for center in required[1..] { add_cluster(points, edit clusters, center) }
  while chosen.size < limit {
    farthest = farthest_member(clusters)
    if farthest.distance == 0.0 { break }
    chosen.push(farthest.point)
    add_cluster(points, edit clusters, farthest.point)
  }

  chosen
}

fn farthest_member(clusters: [Cluster]) -> Member {
  var farthest = clusters[0].farthest
  for cluster in clusters {
    if cluster.farthest.is_beyond(farthest) { farthest = cluster.farthest }
  }

  farthest
}

// Moves each point that's nearer to the new center than to its own into a new cluster.
simd fn add_cluster(points: Points, edit clusters: List<Cluster>, center: Size) {
  var added = Cluster.around(center)
  for edit cluster in clusters {
    // A point stays if it's less than halfway to the new center, which rules out most clusters
    // whole. Half is a quarter when squared, and a little is taken off that for rounding.
    safe = 0.249 * points.squared_distance(cluster.center, center)
    if cluster.farthest.distance <= safe { continue }

    var kept: Size = 0, farthest = Member { point: cluster.center, distance: 0.0 }
    for at in 0..cluster.members.size {
      member = cluster.members[at]
      if member.distance > safe {
        distance = points.squared_distance(member.point, center)
        if distance < member.distance {
          added.add(Member { point: member.point, distance })
          continue
        }
      }

      cluster.members[kept] = member
      kept += 1
      if member.is_beyond(farthest) { farthest = member }
    }

    cluster.members.truncate(kept)
    cluster.farthest = farthest
  }

  clusters.push(added)
}
