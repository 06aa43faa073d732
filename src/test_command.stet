// Runs the developer's test command.
import error
import exec
import io
import tasks

// `line` is for the shell.
pub data TestCommand { line: Text, folder: Path }

// The developer sets a limit, or else it's a guess. Tests that run past a guess may just be slow.
pub data Limit { time: Duration, is_guess: Bool = false }

pub type Outcome = passed | failed | timed_out | past_the_guess

pub data Interrupted {}

// Between SIGTERM and SIGKILL.
const stop_grace = 2s

// Tests that are killed or run past the developer's limit get a second try. A fault that loops or
// uses up the memory does so again, but a stray `kill` or a stalled machine doesn't, and mustn't
// hide a survivor.
pub fn TestCommand.run(self, lock: io.Lock, limit: Limit, output: exec.Stdio) -> Outcome {
  claim if succeeds and limit.is_guess { result is not :timed_out }

  var ending = @run_once(lock, limit.time, output)
  if (ending is :timed_out and not limit.is_guess) or was_killed(ending) {
    ending = @run_once(lock, limit.time, output)
  }

  match ending {
    :exited(0) => :passed
    :exited(_) | :killed(_) => :failed
    :timed_out => if limit.is_guess { :past_the_guess } else { :timed_out }
    :gone => panic("nothing else waits for the tests")
  }
}

// By SIGHUP, SIGINT, SIGKILL or SIGTERM. A shell reports its child's signal as 128 more.
fn was_killed(ending: exec.StopResult) -> Bool {
  ending is :killed(1 | 2 | 9 | 15) | :exited(129 | 130 | 137 | 143)
}

// Returns once the command and all that it started have ended, so that no stray build can write
// after the file is restored. They share `lock`, which holds off a recovery in the same way if this
// program is killed.
fn TestCommand.run_once(
  self,
  lock: io.Lock,
  timeout: Duration,
  output: exec.Stdio,
) -> exec.StopResult {
  if tasks.is_canceled() { fail Interrupted {} }
  shared_lock = match Exec.from_file(lock.file, 0) {
    :ok(descriptor) => descriptor
    :failed(reason) => fail error.other("can't share the lock with the tests: {reason}")
  }

  options = exec.Start {
    folder: @folder,
    output,
    error: :same_as_output,
    group: :tree(0s),
    extra_fds: [shared_lock.id()],
  }

  child = match exec.start(exec.any_program("sh", ["-c", @line]), options) {
    :started(started) => started
    :not_runnable => fail error.other("can't start sh")
    :failed(reason) => fail error.other("can't start sh: {reason}")
  }

  ending = tasks.limit_waits(timeout, () => exec.wait_for_end(child))
  if ending is :timed_out { _ = exec.stop(child, :term, stop_grace) }

  // The signal may have reached the tests too, so their failure would say nothing of the fault.
  if tasks.is_canceled() { fail Interrupted {} }
  ending
}
