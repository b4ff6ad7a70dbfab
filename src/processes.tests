import system { FakeDisk, FsError }
import unix { FakeMachine, FakeProcess, ProcessInfo }

with Fs, Disk, FileInfo, FileControl = FakeDisk.new(),
  Process = FakeProcess.new(),
  Machine = FakeMachine.new()

fn started_at(start_time: Int?) -> ProcessInfo {
  ProcessInfo { name: "job", parent: 0, memory: none, start_time }
}

fn identify_job(start_time: Int? = 500) -> ProcessId {
  Machine.processes[1] = started_at(3)
  Machine.processes[70] = started_at(start_time)
  identify(70) else panic("the job was just listed")
}

test "a process runs until its pid is gone" {
  job = identify_job()
  expect job == ProcessId { pid: 70, start_time: 500, init_start_time: 3 }
  expect job.liveness() == :running
  _ = Machine.processes.swap_remove(70)
  expect job.liveness() == :ended and identify(70) is none
}

test "a process whose pid has been reused has ended" {
  job = identify_job()
  Machine.processes[70] = started_at(each(499, 501))
  expect job.liveness() == :ended
}

test "nothing is known of a process from another container or boot, whatever has its pid here" {
  job = identify_job()
  Machine.processes[1] = started_at(each(4, none))
  Machine.processes[70] = started_at(each(500, 501))
  if each(false, true) { _ = Machine.processes.swap_remove(70) }
  expect job.liveness() == :unknown
}

test "nothing is known of a process whose start time is hidden, then or now" {
  (earlier, later): (Int?, Int?) = each((none, 500), (500, none), (none, none))
  job = identify_job(earlier)
  Machine.processes[70] = started_at(later)
  expect job.liveness() == :unknown
}

test "a lookup that's denied doesn't show that a process has ended" {
  job = identify_job()
  Machine.process.answer_next(:ok(started_at(3)))
  Machine.process.answer_next(:failed(:denied))
  expect job.liveness() == :unknown
}

// The states that a process can be in, and what /proc gives as its state and its count of threads.
table Phase         | state: Str | threads: Int | has_exited: Bool {
  sleeping          | "S"        | 1            | false
  main_thread_ended | "Z"        | 2            | false
  restarting        | "Z"        | 0            | false
  nearly_restarted  | "X"        | 0            | false
  awaiting_parent   | "Z"        | 1            | true
}

// A program chooses its own name, so that may look like the fields that follow it.
fn stat_line(name: Str, phase: Phase) -> Text {
  "70 ({name}) {phase.state} 1 70 70 0 -1 4227148 9 0 0 0 0 0 0 0 20 0 {phase.threads} 0 500 0 0\n"
}

test "however its lookup fails, a process only counts as ended if it has exited" (why: FsError) {
  job = identify_job()
  Process.live_pids = [70]
  phase = each(Phase.all)
  line = stat_line(each("job", "a) Z 1 1 1 0 0 0 0 0 0 0 0 0 0 0 0 0 1 0 (", "a\nb"), phase)
  readable = each(line.size, line.size - 11, 0)
  if readable > 0 { Fs.files["/proc/70/stat"] = copy line.bytes[..readable] }
  Machine.process.answer_next(:ok(started_at(3)))
  Machine.process.answer_next(:failed(each(:missing, why)))
  if job.liveness() is :ended { expect phase.has_exited }
}

test "a count of threads that's cut short isn't taken for 1" {
  job = identify_job()
  Process.live_pids = [70]
  Fs.files["/proc/70/stat"] = copy "70 (job) Z 1 70 70 0 -1 4227148 9 0 0 0 0 0 0 0 20 0 1".bytes
  Machine.process.answer_next(:ok(started_at(3)))
  Machine.process.answer_next(:failed(:missing))
  expect job.liveness() == :unknown
}

test "a process that has exited has ended, even before its parent collects it" {
  job = identify_job()
  Process.live_pids = [70]
  Fs.files["/proc/70/stat"] = copy stat_line(each("job", "a) S (b"), :awaiting_parent).bytes
  Machine.process.answer_next(:ok(started_at(3)))
  Machine.process.answer_next(:failed(:missing))
  expect job.liveness() == :ended
}
