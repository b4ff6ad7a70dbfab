// Tells whether a process that another run recorded is still there.
import io
import unix

// Where /proc/PID/stat has the number of threads, counting from the state.
const threads_field = 17

pub type Pid = Int where it > 0

// The system reuses a pid, so it takes the start time as well to name one process. A pid means
// nothing in another container or after a reboot, which the start time of process 1 shows.
pub data ProcessId { pid: Pid, start_time: Int?, init_start_time: Int? }

pub type Liveness = running | ended | unknown

// Returns none if there's no such process.
pub fn identify(pid: Pid) -> ProcessId? {
  // A failed lookup isn't enough. It says "missing" if /proc can't be read for a moment, as when a
  // second thread calls exec.
  claim if result is none {
    last Machine.process(pid) returned :failed(:missing)
      and (last is_zombie(pid) returned true or last Process.is_alive(pid) returned false)
  }

  claim if result is some(process) { process.pid == pid }

  start_time = match Machine.process(pid) {
    :ok(process) => process.start_time
    :failed(:missing) if is_zombie(pid) or not Process.is_alive(pid) => return none
    :failed(_) => none
  }

  ProcessId { pid, start_time, init_start_time: init_start_time() }
}

// Whether /proc shows that the process has exited, and is only waiting for its parent. The state is
// that of its main thread, so it has to be the last. In mid-exec, the count is 0 or more than 1.
fn is_zombie(pid: Pid) -> Bool {
  stat = io.read("/proc/{pid}/stat") catch _ { return false }
  (_, after_name) = stat.cut_last(')')
  fields = (after_name else return false).words().list()

  // Only the next field shows that the count is whole, and isn't a 12 that was cut short.
  is_count_whole = fields.size > threads_field + 1
  is_count_whole and fields[0] == "Z".bytes and fields[threads_field] == "1".bytes
}

pub fn own() -> ProcessId {
  identify(Process.pid()) else panic("/proc lists this process")
}

// Unlike `==`, this holds even if the start time couldn't be read on one of the two lookups.
pub fn ProcessId.has_pid_of(self, other: ProcessId?) -> Bool {
  other is some(process) and process.pid == @pid and process.init_start_time == @init_start_time
}

pub fn ProcessId.liveness(self) -> Liveness {
  // Nothing is concluded about a process from another container or boot.
  claim result is :unknown or any init_start_time returned here { here == @init_start_time }

  // It's only running if its pid still has its start time, and has only ended if that's ruled out.
  claim result is not :running
    or last identify(@pid) returned some(current)
      and @start_time is not none
      and current.start_time == @start_time
  claim result is not :ended
    or last identify(@pid) returned none
    or last identify(@pid) returned some(current) and is_reused(self, current)

  if @init_start_time != init_start_time() { return :unknown }
  current = identify(@pid) else return :ended
  if @start_time is none or current.start_time is none { return :unknown }
  if current.start_time == @start_time { :running } else { :ended }
}

spec fn is_reused(recorded: ProcessId, current: ProcessId) -> Bool {
  recorded.start_time is some(was) and current.start_time is some(now) and was != now
}

fn init_start_time() -> Int? {
  if Machine.process(1) is :ok(init) { init.start_time } else { none }
}
