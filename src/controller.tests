import ./fixtures { workload_of }
import ./trace { Workload }

// A controller, with the list that a machine would keep for it.
data Rig { controller: Controller, all: List<Progress> }

fn controller_for(workload: Workload, frames: FrameCount) -> Rig {
  controller = Controller.new(workload.traces, workload.shared_end, frames, 0)
  Rig { controller, all: List.filled(workload.traces.size, Progress {}) }
}

fn Rig.obey(edit self) -> List<Move> {
  var moves = List<Move>()
  while @controller.must_adjust and @controller.adjust(edit @all) is some(move) { moves.push(move) }
  moves
}

fn Rig.access(edit self, worker: WorkerId) {
  @all[worker].position = @controller.track(worker, @all[worker].position + 1, edit @all)
}

// Makes an access for each of these workers in turn, and returns the moves that they caused.
fn Rig.play(edit self, workers: [WorkerId]) -> List<Move> {
  var moves = List<Move>()
  for worker in workers {
    @access(worker)
    moves.append(@obey())
  }

  moves
}

fn Rig.finish(edit self, worker: WorkerId) { @controller.finish(worker, edit @all) }

// Makes a worker's only access.
fn Rig.end(edit self, worker: WorkerId) {
  @access(worker)
  @finish(worker)
}

fn Rig.total(edit self) -> Int {
  @controller.settle(edit @all)
  @controller.total()
}

test "sets that fill the frames exactly still fit, and a shared page takes one frame" {
  workload = workload_of("a: s1 1 2\nb: s1 1", 9)
  var controller = controller_for(workload, 3)
  expect controller.play([0, 0, 1, 1]).is_empty() and controller.total() == 3
  expect controller.play([0]) == [:suspended(1)] and controller.total() == 3
}

test "a worker resumes as soon as the others' sets have shrunk enough" {
  workload = workload_of("a: 1 2 2\nb: 1 2", 2)
  var controller = controller_for(workload, 3)
  expect controller.play([1, 1, 0, 0]) == [:suspended(1)]
  expect controller.play([0]) == [:resumed(1)] and controller.total() == 3
}

test "a worker resumes when the others come to share its pages" {
  workload = workload_of("a: 1 s1\nb: s1", 1)
  var controller = controller_for(workload, 1)
  expect controller.play([1, 0]) == [:suspended(1)]
  expect controller.play([0]) == [:resumed(1)] and controller.total() == 1
}

test "a small worker doesn't pass a large one that left before it" {
  workload = workload_of("a: 1 2 3 4 4 4\nb: 1\nc: 1 2 3", 4)
  var controller = controller_for(workload, 4)
  expect controller.play([2, 2, 2, 1, 0, 0, 0, 0]) == [:suspended(2), :suspended(1)]
  expect controller.play([0, 0]).is_empty() and controller.total() == 2
  controller.finish(0)
  expect controller.obey() == [:resumed(2), :resumed(1)]
}

test "a worker that's too large for the frames runs, but only alone" {
  workload = workload_of("a: 1\nb: 1 2 3 \nc: 1", 9)
  var controller = controller_for(workload, 2)
  expect controller.play([1, 1, 1]) == [:suspended(2), :suspended(1), :resumed(2)]
  controller.end(0)
  expect controller.obey().is_empty()
  controller.end(2)
  expect controller.obey() == [:resumed(1)] and controller.total() == 3
}
