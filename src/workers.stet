// Shares batches of work among workers, so that they finish at about the same time.

// A number of workers, or one of them.
pub type Worker = Int where 1 <= it <= 1000

// Returns the worker for each weight. The heaviest goes first, to the worker with the least so far.
// Ties go to the earliest weight and the lowest worker.
pub fn share_out(weights: [i128], count: Worker) -> List<Worker> {
  var loads = Heap<(i128, Worker)>()
  for worker in 1..=count { loads.push((0, worker), (a, b) => a < b) }

  var chosen: List<Worker> = List.filled(weights.size, 1)
  for at in List.filled_by(weights.size, at => at).sorted_by(at => -weights[at]) {
    (load, worker) = loads.pop((a, b) => a < b) else panic("there's always a worker")
    loads.push((load + weights[at], worker), (a, b) => a < b)
    chosen[at] = worker
  }

  chosen
}

expect share_out([2, 3, 4, 2], 2) == [2, 2, 1, 1]
expect share_out([1, 1, 1, 1], 3) == [1, 2, 3, 1]
expect share_out([1, 5], 1000) == [2, 1]
