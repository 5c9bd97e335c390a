// Which failures a report tries again after, and how often.
import error
import system
import tasks

pub type Retries = Int where 0 <= it <= 100, "has to be from 0 to 100"

// How long a report waits between tries.
pub const delay = 1s

// How long a batch rests after a failed pass. It's a little longer, so that the reports which keep
// up have begun their next try by the next pass, and are all tried as often if that fails too.
pub const rest = delay + 250ms

// A report's pass or its command has failed. Any other failure is final.
pub data FailedTry { cause: error.Error }

// Says that the report will try again, or fails for good if it won't. A batch's report has a name.
pub fn announce(failed: FailedTry, retries_left: Int, name: Str?) {
  claim if succeeds { retries_left > 0 }

  if retries_left <= 0 or tasks.is_canceled() { fail failed.cause }
  prefix =
    system.unquoted_line(if name is some(known) { "sharescan: {known}" } else { "sharescan" })
  Log.line("{prefix}: {failed.cause}; trying again")
}

pub fn wait() {
  _ = tasks.sleep(delay)
  stop_if_interrupted()
}

pub fn stop_if_interrupted() {
  if tasks.is_canceled() { fail error.other("the report was interrupted") }
}
