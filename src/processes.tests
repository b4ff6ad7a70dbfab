import unix { FakeMachine, FakeProcess, ProcessInfo }

with Process = FakeProcess.new(), Machine = FakeMachine.new()

fn started_at(start_time: Int?) -> ProcessInfo {
  ProcessInfo { name: "job", parent: 0, memory: none, start_time }
}

fn identify_job(start_time: Int? = 500) -> ProcessId {
  Machine.processes[1] = started_at(3)
  Machine.processes[70] = started_at(start_time)
  identify(70) else panic("the job was just listed")
}

test "a process runs until its pid is gone" {
  job = identify_job()
  expect job == ProcessId { pid: 70, start_time: 500, init_start_time: 3 }
  expect job.liveness() == :running
  _ = Machine.processes.swap_remove(70)
  expect job.liveness() == :ended and identify(70) is none
}

test "a process whose pid has been reused has ended" {
  job = identify_job()
  Machine.processes[70] = started_at(each(499, 501))
  expect job.liveness() == :ended
}

test "nothing is known of a process from another container or boot, whatever has its pid here" {
  job = identify_job()
  Machine.processes[1] = started_at(each(4, none))
  Machine.processes[70] = started_at(each(500, 501))
  if each(false, true) { _ = Machine.processes.swap_remove(70) }
  expect job.liveness() == :unknown
}

test "nothing is known of a process whose start time is hidden, then or now" {
  (earlier, later): (Int?, Int?) = each((none, 500), (500, none), (none, none))
  job = identify_job(earlier)
  Machine.processes[70] = started_at(later)
  expect job.liveness() == :unknown
}

test "a lookup that's denied doesn't show that a process has ended" {
  job = identify_job()
  Machine.process.answer_next(:ok(started_at(3)))
  Machine.process.answer_next(:failed(:denied))
  expect job.liveness() == :unknown
}
