import ./samples { catalog_of }

fn route_from(starts: [PartNumber], rows: [Text]) -> Route {
  find(catalog_of(rows), Serial { series: "", number: 50 }, starts)
}

fn Route.lines_in_order(self) -> List<Int> {
  @groups.flat_map(group => group.map(index => @rows[index].line))
}

test "a row comes after the rows that feed it" {
  expect route_from(["C", "A"], ["C,D", "B,X,C", "A,B"]).lines_in_order() == [4, 3, 2]
}

test "rows that share a part go largest first, after the rows that feed any of them" {
  found = route_from(["A", "C"], ["A,A2", "A + B,KIT", "C,B"])
  expect found.groups == [[2], [1], [0]]
}

test "rows that compete, or would wait for one another, are grouped" {
  expect route_from(["A", "B", "C"], ["A + B,K1", "A + C,K2"]).groups.map(it => it.sorted())
    == [[0, 1]]
  expect route_from(["A"], ["A,B", "A + B,KIT"]).groups == [[1, 0]]
}

test "rows that the job can't use are left out" {
  rows: List<Text> = ["A,B,,1,49", "A,C,,50", "B,D", "C + Z,K", "A,C,,40,60"]
  expect route_from(["A"], rows).lines_in_order() == [3]
}

test "a circle is found, without the rows that lead in or out" {
  found = route_from(["A"], ["A,B", "B,C", "C,E,B", "E,F", "F,F"])
  expect [0, 1, 2, 3, 4].map(index => (found.circle_through(index) else []).map(row => row.line))
    == [[], [3, 4], [3, 4], [], [6]]
}

test "rows for other serials don't close a circle" {
  expect route_from(["A"], ["A,B,,1,99", "B,A,,100"]).circle_through(0) is none
}
