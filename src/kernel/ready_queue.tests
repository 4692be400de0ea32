type Deadline = Int where 0 <= it <= 9
type Change = add(Deadline) | remove

test "jobs leave by deadline and then by turn, however the queue grows" (changes: List<Change>) {
  var queue = ReadyQueue(), expected = List<Waiting>()
  for turn, change in changes {
    if change is :add(deadline) {
      waiting = Waiting { job: Job { ..blank_job, deadline }, turn, work_left: 1 }
      queue.make_room(1)
      queue.push(waiting)
      expected.insert(expected.count(other => other.job.deadline <= deadline), waiting)
    } else if not expected.is_empty() {
      queue.remove_first()
      expected.remove(0)
    }

    expect queue.first() == expected.first()
  }

  for waiting in expected {
    expect queue.first() == waiting
    queue.remove_first()
  }

  expect queue.first() is none
}
