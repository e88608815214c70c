// The refusals that more than one route gives.
import error

pub fn no_phone() -> error.Error { error.conflict("register the phone first", code: "no_phone") }

pub fn run_ended() -> error.Error {
  error.conflict("the run has already ended", code: "run_ended")
}
