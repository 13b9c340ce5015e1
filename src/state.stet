// The state that all connections share.
import shared_state { SharedState }
import ./queue { Edit, Person, Queue }

pub shared port Shared = SharedState<Queue>

pub fn new() -> SharedState<Queue> { shared_state.new(queue.new()) }

pub fn run(change: Edit, caller: Person?) -> Int? {
  shared_state.change(Shared, (shared, _) => shared.apply(change, caller))
}

pub fn look<R: Owned>(view: pure fn(Queue) -> R) -> R { shared_state.read(Shared, view) }
