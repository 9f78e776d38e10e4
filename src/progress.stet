// How far a worker has got, and where it next needs each part of the server. Most turns touch
// nothing else of the worker's, so this is kept small and in one list.
pub data Progress {
  position: Int = 0,    // How many accesses it has made.
  next_pause: Int = 0,  // The machine sets this.
  next_fault: Int = 0,  // The frames set this: before it, only a watched page can be missing.
  quiet_end: Int = 0,   // The controller sets this: it needn't hear of the accesses before it.
}

pub spec fn positions_of(all: [Progress]) -> [Int] {
  opaque

  claim result.size == all.size and every id, progress in all { result[id] == progress.position }

  all.map(progress => progress.position)
}

// Whether nothing but the workers' next faults differs.
pub spec fn differ_in_faults(all: [Progress], before: [Progress]) -> Bool {
  all.size == before.size and every id, progress in all {
    progress == Progress { ..before[id], next_fault: progress.next_fault }
  }
}
