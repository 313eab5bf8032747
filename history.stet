// What's been reported of one room since the last restart. Only the proofs keep it, to judge what
// the room is said to be suffering from by what the daemon really saw.

// One report of the room.
pub data Seen { uptime: Duration, is_door_open: Bool }

// The door was first reported open at `first`, and hasn't been reported shut since.
pub spec fn is_open_since(history: [Seen], first: Int) -> Bool {
  0 <= first < history.size
    and (first == 0 or not history[first - 1].is_door_open)
    and every index in first..history.size { history[index].is_door_open }
}

pub spec fn is_left_open(history: [Seen], uptime: Duration, grace: Duration) -> Bool {
  any first in 0..history.size {
    is_open_since(history, first) and uptime - history[first].uptime >= grace
  }
}
