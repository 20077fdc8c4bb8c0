// Logs refused requests, but only so many a second, since a flood of them would crowd the traces of
// downloads out of the log. The rest are counted.
import addr { Endpoint }
import rate_limit
import tasks
import ./file_problem { FileProblem }

const limit = rate_limit.WindowLimit { n: 10, per: 1s }

pub shared port Refusals = Tally { should_log, take_count }

pub type Tally { logged: rate_limit.Window, not_logged: Size = 0 }

pub fn Tally.new() -> Tally { Tally { logged: rate_limit.Window.new() } }

pub fn Tally.should_log(edit self, now: MonotonicTime) -> Bool {
  claim @not_logged == old @not_logged + if result { 0 } else { 1 }

  if @logged.try_take(limit, now) is :allowed { return true }
  @not_logged += 1
  false
}

pub fn Tally.take_count(edit self) -> Size {
  claim result == old @not_logged and @not_logged == 0

  replace(edit @not_logged, 0)
}

// `problem` is why the file couldn't be opened.
pub fn record(caller: Endpoint, name: [u8], problem: FileProblem) {
  claim before Log.line(_) { Refusals.should_log returned true }

  refusal = problem.refusal()
  if refusal is :busy or not Refusals.should_log(Clock.monotonic()) { return }
  problem.log_if_unreadable()
  Log.line("refused caller={caller} file={name.utf8_lossy()} why={refusal.name}")
}

// Returns when it's canceled.
pub fn report_every_second() {
  while tasks.sleep(1s) is :woke { report_count() }
}

pub fn report_count() {
  count = Refusals.take_count()
  if count > 0 { Log.line("refusals_not_logged count={count}") }
}
