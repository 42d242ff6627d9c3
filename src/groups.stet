// Sorts numbered things into groups, and counts groups. A list of labels has one for each thing,
// and things are in the same group if their labels are equal.
import graph { UnionFind }

// Two things that belong in the same group.
pub data Link { first: Size, second: Size }

pub fn Link.new(first: Size, second: Size) -> Link { Link { first, second } }

pub spec fn keeps_links(labels: [Int], links: [Link]) -> Bool {
  every link in links { labels.get(link.first) == labels.get(link.second) }
}

// The labels keep the rule, and group no more than it forces them to: any other labels that keep it
// put each thing together with the one whose number labels it here.
pub spec fn are_forced_by(labels: [Int], count: Int, rule: fn([Int]) -> Bool) -> Bool {
  labels.size == count
    and rule(labels)
    and (every thing in 0..count { 0 <= labels[thing] <= thing })
    and every other: [Int] {
      if other.size == count and rule(other) {
        every thing in 0..count { other[labels[thing]] == other[thing] }
      }
    }
}

// Labels each thing with the smallest one that a chain of links leads to.
pub fn label_groups(count: Size, links: [Link]) -> List<Size> {
  require every link in links { link.first < count and link.second < count }
  claim are_forced_by(result, count, labels => keeps_links(labels, links))

  var groups = UnionFind.new()
  for done, link in links {
    invariant every each in links[..done] {
      groups.smallest_in_set(each.first) == groups.smallest_in_set(each.second)
    }

    invariant every other: [Int] {
      if other.size == count and keeps_links(other, links) {
        every thing in 0..count { other[groups.smallest_in_set(thing)] == other[thing] }
      }
    }

    _ = groups.union(link.first, link.second)
  }

  groups.labels(count)
}

pub spec fn members_of(label: Int, labels: [Int]) -> [Int] {
  range_list(0, labels.size).filter(thing => labels.get(thing) == label)
}

// There's one list for each thing whose own number labels it, with all the things in its group.
pub spec fn are_the_groups(groups: [List<Size>], labels: [Int]) -> Bool {
  leaders = range_list(0, labels.size).filter(thing => labels.get(thing) == thing)
  groups.size == leaders.size
    and every index in 0..groups.size { groups[index] == members_of(leaders[index], labels) }
}

pub fn list_groups(labels: [Size]) -> List<List<Size>> {
  claim are_the_groups(result, labels)

  things: List<Size> = List.filled_by(labels.size, thing => thing)
  prove things == range_list(0, labels.size)
  by_label = things.group_by(thing => labels[thing])
  leaders = things.filter(thing => labels[thing] == thing)
  prove leaders == range_list(0, labels.size).filter(thing => labels.get(thing) == thing)
  prove every leader in leaders { by_label[leader] == members_of(leader, labels) } by {
    prove by_label[leader] == things.filter(thing => labels[thing] == leader)
    filter_same(things, thing => labels[thing] == leader, thing => labels.get(thing) == leader)
    prove things.filter(thing => labels.get(thing) == leader)
      == range_list(0, labels.size).filter(thing => labels.get(thing) == leader)
  }

  leaders.map(leader => copy by_label[leader])
}

pub proof fn nothing_is_left_out(groups: [List<Size>], labels: [Int], thing: Int) {
  require are_the_groups(groups, labels), 0 <= thing < labels.size
  require labels.get(labels[thing]) == labels[thing]
  claim any group in groups { group.has(thing) }

  prove range_list(0, labels.size)[labels[thing]] == labels[thing]
  prove range_list(0, labels.size)[thing] == thing
}

// Each label is counted where it first appears.
pub spec fn different_count(labels: [Int]) -> Int {
  last = labels.last() else return 0
  earlier = labels[..labels.size - 1]
  different_count(earlier) + Int(not earlier.has(last))
}

pub fn count_groups(labels: [Size]) -> Int {
  claim result == different_count(labels)

  var seen = Set<Size>()
  for done, label in labels {
    invariant seen.size == different_count(labels[..done])
    invariant every each: Size { seen.has(each) == labels[..done].has(each) }

    _ = seen.add(label)
  }

  seen.size
}

expect label_groups(5, [Link(4, 3), Link(1, 4)]) == [0, 1, 2, 1, 1]

expect count_groups([0, 1, 2, 1, 1]) == 3
