// Which failures a report tries again after, and how often.
import error
import tasks

pub type Retries = Int where 0 <= it <= 100, "has to be from 0 to 100"

// How long a report waits between tries.
pub const delay = 1s

// A report's pass or its command has failed. Any other failure is final.
pub data FailedTry { cause: error.Error }

// Says that the report will try again, or fails for good if it won't.
pub fn announce(failed: FailedTry, retries_left: Int) {
  claim if succeeds { retries_left > 0 }

  if retries_left <= 0 or tasks.is_canceled() { fail failed.cause }
  Log.line("sharescan: {failed.cause}; trying again")
}

pub fn wait() {
  if tasks.sleep(delay) is not :woke { fail error.other("the report was interrupted") }
}
