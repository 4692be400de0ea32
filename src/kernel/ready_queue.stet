// The jobs that wait for the processor, with the most urgent first. It's a binary heap, as std's
// Heap is, but an interrupt can add to it, since only `make_room` allocates.
import /src/plan { Interval }
import ./buffer { Buffer }
import ./scheduler { Job, blank_job }

pub data Waiting { job: Job, turn: Int, work_left: Interval }

const blank = Waiting { job: blank_job, turn: 0, work_left: 1 }

// Equal deadlines are served in order of release, so a tie never preempts.
pub fn runs_before(a: Waiting, b: Waiting) -> Bool {
  a.job.deadline < b.job.deadline or (a.job.deadline == b.job.deadline and a.turn < b.turn)
}

pub type ReadyQueue { heap: Buffer<Waiting> }
  claim is_heap(@heap.items(), runs_before)

pub fn ReadyQueue.new() -> ReadyQueue {
  claim result.items().is_empty()

  ReadyQueue { heap: Buffer(0, blank) }
}

// Only the first is in any particular place.
pub fn ReadyQueue.items(self) -> [Waiting] { @heap.items() }

pub spec fn ReadyQueue.room(self) -> Int { @heap.capacity() - @heap.size }

pub fn ReadyQueue.make_room(edit self, count: Size) {
  claim @room() >= count, @items() == (old self).items()

  @heap.make_room(count, blank)
}

pub fn ReadyQueue.first(self) -> read Waiting? {
  claim result == @items().first()
  claim if result is some(first) { is_minimum(first, @items(), runs_before) }

  @items().first()
}

pub fn ReadyQueue.set_work_left_of_first(edit self, work_left: Interval) {
  require not @items().is_empty()
  claim @items()
    == (old self).items().with_item_at(0, Waiting { ..(old self).items()[0], work_left })

  @heap.items()[0].work_left = work_left
}

pub fn ReadyQueue.push(edit self, waiting: Waiting) {
  proved require @room() >= 1
  claim is_permutation(@items(), (old self).items() + [waiting]), @room() == (old self).room() - 1

  @heap.push(waiting)
  raise_last(edit @heap.items())
}

pub fn ReadyQueue.remove_first(edit self) {
  require not @items().is_empty()
  claim is_permutation(@items() + [(old self).items()[0]], (old self).items())

  @heap.items().swap(0, @heap.size - 1)
  spec swapped = @heap.items()
  prove is_permutation(swapped, (old self).items())
  @heap.remove_last()
  prove swapped == @heap.items() + [(old self).items()[0]]
  lower_first(edit @heap.items())
}

fn raise_last(edit heap: [Waiting]) {
  proved require heap.size > 0, is_heap(heap[..heap.size - 1], runs_before)
  claim is_heap(heap, runs_before), is_permutation(heap, old heap)

  var at = heap.size - 1
  while at > 0 {
    invariant every i in 1..heap.size { i == at or follows_parent(heap, i) }
    invariant children_follow_parent_of(heap, at)

    parent = (at - 1) >> 1
    if not runs_before(heap[at], heap[parent]) { break }
    heap.swap(at, parent)
    at = parent
  }
}

fn lower_first(edit heap: [Waiting]) {
  proved require every i in 3..heap.size { follows_parent(heap, i) }
  claim is_heap(heap, runs_before), is_permutation(heap, old heap)

  var at = 0
  while 2 * at + 1 < heap.size {
    invariant every i in 1..heap.size { (i - 1) / 2 == at or follows_parent(heap, i) }
    invariant children_follow_parent_of(heap, at)

    var child = 2 * at + 1
    if child + 1 < heap.size and runs_before(heap[child + 1], heap[child]) { child += 1 }
    if not runs_before(heap[child], heap[at]) { break }
    heap.swap(at, child)
    at = child
  }
}

spec fn follows_parent(heap: [Waiting], at: Int) -> Bool {
  require 1 <= at < heap.size

  not runs_before(heap[at], heap[(at - 1) / 2])
}

// Either child of the item at this position could take its place.
spec fn children_follow_parent_of(heap: [Waiting], at: Int) -> Bool {
  at <= 0 or every child in 1..heap.size {
    if (child - 1) / 2 == at { not runs_before(heap[child], heap[(at - 1) / 2]) }
  }
}
