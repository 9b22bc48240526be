// Stands in for `expect` in the checks that are programs, since only a test can use that.

pub data Failed { what: Text }

pub fn verify(is_true: Bool, what: Str) {
  if not is_true { fail Failed { what } }
}
