import ./helpers { unweighted }

test "a hub waits for as much work as it takes, and is only listed once" {
  links = Links(unweighted(4, [(0, 1), (1, 0), (0, 2), (2, 0), (0, 3), (3, 0)]), _ => true)
  var agenda = Agenda(4), seen = List<Size>()
  for _ in 0..3 {
    agenda.add(links, 0)
    agenda.add(links, 1)
    seen.push(agenda.next(links) else panic("two nodes are waiting"))
  }

  expect seen == [1, 1, 0]
  expect agenda.next(links) == 1
  expect agenda.next(links) is none
}
