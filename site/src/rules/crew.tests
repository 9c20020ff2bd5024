fn one_by_one(crew: Crew, now: Int, near: Int, far: Int) -> Crew {
  crew.next(now, Queues { near, far }, 1, 2)
}

test "nobody moves while there's nothing to carry" {
  expect one_by_one(Crew { strength: 2 }, 1, 0, 0) == Crew { strength: 2 }
}

test "carriers leave in single file, and only those on duty go" {
  first = one_by_one(Crew { strength: 2 }, 1, 3, 0)
  second = one_by_one(first, 2, 2, 0)
  third = one_by_one(second, 3, 1, 0)
  expect first.leaving(:near, 1) == 0 and second.leaving(:near, 2) == 1
  expect third.leaving(:near, 3) is none

  // The first has arrived, and turns straight back for the tin that's left.
  expect third.leaving(:far, 3) == 0 and third.tins_carried == 2
}

test "just enough carriers cross empty-handed to fetch what's waiting" {
  first = one_by_one(Crew { strength: 3 }, 1, 0, 1)
  expect first.leaving(:near, 1) == 0
  expect one_by_one(first, 2, 0, 1) == first
}

test "a crate takes several tins at once" {
  expect Crew { strength: 1 }.next(1, Queues { near: 6, far: 0 }, 4, 3).tins_carried == 4
}
