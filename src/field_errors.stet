// The 400 replies that say which field, parameter or part of a request is at fault.
import error

pub fn bad_field(name: Str, problem: error.Sentence) -> error.Error {
  error.with_field(error.bad_request(problem), name)
}

pub fn unknown_name(name: Str) -> error.Error {
  error.with_field(error.bad_request("isn't a known field", code: "unknown_name"), name)
}
