// Sorts numbered things into groups. A list of labels has one for each thing,
// and things are in the same group if their labels are equal.
import graph { UnionFind }

// Two things that belong in the same group.
pub data Link { first: Size, second: Size }

pub fn Link.new(first: Size, second: Size) -> Link { Link { first, second } }

pub spec fn keeps_links(labels: [Int], links: [Link]) -> Bool {
  every link in links { labels.get(link.first) == labels.get(link.second) }
}

// The labels keep the rule, and group no more than it forces them to: any other labels that keep it
// put each thing together with the one whose number labels it here.
pub spec fn are_forced_by(labels: [Int], count: Int, rule: fn([Int]) -> Bool) -> Bool {
  labels.size == count
    and rule(labels)
    and (every thing in 0..count { 0 <= labels[thing] <= thing })
    and every other: [Int] {
      if other.size == count and rule(other) {
        every thing in 0..count { other[labels[thing]] == other[thing] }
      }
    }
}

// Labels each thing with the smallest one that a chain of links leads to.
pub fn label_groups(count: Size, links: [Link]) -> List<Size> {
  require every link in links { link.first < count and link.second < count }
  claim are_forced_by(result, count, labels => keeps_links(labels, links))

  var groups = UnionFind.new()
  for done, link in links {
    invariant every thing in 0..count { 0 <= groups.smallest_in_set(thing) <= thing }
    invariant every each in links[..done] {
      groups.smallest_in_set(each.first) == groups.smallest_in_set(each.second)
    }

    invariant every other: [Int] {
      if other.size == count and keeps_links(other, links) {
        every thing in 0..count { other[groups.smallest_in_set(thing)] == other[thing] }
      }
    }

    _ = groups.union(link.first, link.second)
  }

  groups.labels(count)
}

expect label_groups(5, [Link(4, 3), Link(1, 4)]) == [0, 1, 2, 1, 1]
