fn queue_of(size: Size) -> Queue {
  var queue = new()
  for _ in 0..size { _ = queue.apply(:add(1, none), "ann") }
  queue
}

fn Queue.ids(self) -> List<Int> { @entries.map(entry => entry.id) }

fn ids_after(change: Edit) -> List<Int> {
  var queue = queue_of(3)
  _ = queue.apply(change, "ann")
  queue.ids()
}

expect ids_after(:add(1, 0)) == [4, 1, 2, 3]
expect ids_after(:add(1, 3)) == [1, 2, 3, 4]
expect ids_after(:add(1, 4)) fails Refusal.no_such_position
expect ids_after(:remove(2)) == [1, 3]
expect ids_after(:remove(4)) fails Refusal.no_such_entry
expect ids_after(:move(1, 2)) == [2, 3, 1]
expect ids_after(:move(3, 0)) == [3, 1, 2]
expect ids_after(:move(2, 1)) == [1, 2, 3]
expect ids_after(:move(2, 3)) fails Refusal.no_such_position
expect ids_after(:clear).is_empty()
expect ids_after(:pick(3)) == [1, 2, 3]
expect ids_after(:pick(4)) fails Refusal.no_such_entry

test "an id isn't used again, even after a clear" {
  var queue = queue_of(2)
  _ = queue.apply(:clear, none)
  expect queue.apply(:add(1, none), "bob") == 3
}

test "a full queue refuses another entry" {
  var queue = queue_of(1000)
  expect queue.apply(:add(1, none), "bob") fails Refusal.queue_full
}
