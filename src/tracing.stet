// Remembers which call is running, somewhere that survives a panic in that call.

import ./submission { Call }

// With is_in_check, what's running is the heap check after that call.
pub data RunningCall { call_number: Int, call: Call, is_in_check: Bool = false }

pub port Trace {
  set_running(running: RunningCall?)
  running() readonly -> RunningCall?
}

pub shared type Recorder { pub current: RunningCall? = none }

pub Recorder is Trace {
  fn set_running(edit self, running: RunningCall?) { @current = running }
  fn running(self) -> RunningCall? { @current }
}
