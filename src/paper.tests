import ./samples { one_sheet }

const left = Edge { sheet: 0, side: :left }
const right = Edge { sheet: 0, side: :right }
const top = Edge { sheet: 0, side: :top }

test "a seam is seen from both of its edges" {
  band = one_sheet([(:left, :right, true)])
  expect band.seam_at(left) == Seam { number: 0, other: right, is_twisted: true }
  expect band.seam_at(right) == Seam { number: 0, other: left, is_twisted: true }
  expect band.seam_at(top) is none
  expect band.edge_name(top) == "A.top"
}

test "an edge is glued once, and not to itself" {
  var tube = one_sheet([(:left, :right, false)])
  expect tube.glue(top, top, false) fails :same_edge
  expect tube.glue(top, left, false) fails :already_glued(Edge { side: :left, .. })
  expect tube.glue(right, top, false) fails :already_glued(Edge { side: :right, .. })
}

test "only a twist turns opposite edges end for end" {
  is_twisted = each(false, true)
  expect Seam { number: 0, other: left, is_twisted }.reverses(:right) == is_twisted
  expect Seam { number: 0, other: top, is_twisted }.reverses(:bottom) == is_twisted
}
