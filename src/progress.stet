// How far a worker has got, and where it next needs each part of the server. Most turns touch
// nothing else of the worker's, so this is kept small and in one list.
pub data Progress {
  position: Int = 0,    // How many accesses it has made.
  next_pause: Int = 0,  // The machine sets this.
  next_fault: Int = 0,  // The frames set this: before it, only a watched page can be missing.
  quiet_end: Int = 0,   // The controller sets this: it needn't hear of the accesses before it.
}
