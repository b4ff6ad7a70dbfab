// Tells whether a process that another run recorded is still there.
import unix

pub type Pid = Int where it > 0

// The system reuses a pid, so it takes the start time as well to name one process. A pid means
// nothing in another container or after a reboot, which the start time of process 1 shows.
pub data ProcessId { pid: Pid, start_time: Int?, init_start_time: Int? }

pub type Liveness = running | ended | unknown

// Returns none if there's no such process.
pub fn identify(pid: Pid) -> ProcessId? {
  start_time = match Machine.process(pid) {
    :ok(process) => process.start_time
    :failed(:missing) => return none
    :failed(_) => none
  }

  ProcessId { pid, start_time, init_start_time: init_start_time() }
}

pub fn own() -> ProcessId {
  identify(Process.pid()) else panic("/proc lists this process")
}

pub fn ProcessId.liveness(self) -> Liveness {
  if @init_start_time != init_start_time() { return :unknown }
  current = identify(@pid) else return :ended
  if @start_time is none or current.start_time is none { return :unknown }
  if current.start_time == @start_time { :running } else { :ended }
}

fn init_start_time() -> Int? {
  if Machine.process(1) is :ok(init) { init.start_time } else { none }
}
