// The numbers below some size, in sets that can be merged. graph.UnionFind does the same job, but
// makes no claims that a proof could use.

// Two numbers are in one set if they have the same leader.
pub type Partition { pub readonly leaders: List<Size>, followers: List<List<Size>> }
  claim @followers.size == @leaders.size
  claim every number, leader in @leaders {
    leader < @followers.size and @followers[leader].has(number)
  }
  claim every leader, numbers in @followers {
    every number in numbers { number < @leaders.size and @leaders[number] == leader }
  }

// Each number starts alone.
pub fn Partition.new(size: Size) -> Partition {
  claim result.leaders.size == size and every number, leader in result.leaders { leader == number }

  var leaders = List<Size>(), followers = List<List<Size>>()
  for number in 0..size {
    leaders.push(number)
    followers.push([number])
  }

  Partition { leaders, followers }
}

pub fn Partition.merge(edit self, a: Size, b: Size) {
  require a < @leaders.size, b < @leaders.size

  // The two sets now have one of their leaders, and the others are as they were.
  spec before = old @leaders
  claim @leaders.size == before.size and (@leaders[a] == before[a] or @leaders[a] == before[b])
  claim every number, leader in before {
    @leaders[number]
      == if leader == before[a] or leader == before[b] { @leaders[a] } else { leader }
  }

  var kept = @leaders[a], lost = @leaders[b]
  if kept == lost { return }

  // Moving the smaller set means that no number moves more than log n times.
  if @followers[kept].size < @followers[lost].size { swap(edit kept, edit lost) }
  moved = replace(edit @followers[lost], [])
  for number in moved { @leaders[number] = kept }
  @followers[kept].extend(moved)
}
