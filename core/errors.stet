// The two errors that a mesh reports.

// These are a whole mesh's, or those of a part of it.
pub data Errors { error: F64, near_error: F64 }

pub fn no_errors() -> Errors { Errors { error: 0.0, near_error: 0.0 } }

pub spec fn Errors.is_at_most(self, other: Errors) -> Bool {
  @error <= other.error and @near_error <= other.near_error
}

pub spec fn worst_of(a: Errors, b: Errors) -> Errors {
  Errors { error: max(a.error, b.error), near_error: max(a.near_error, b.near_error) }
}

// Makes each error at least the other's. This is quicker than `max`, which looks out for NaN.
pub inline fn Errors.raise(edit self, other: Errors) {
  if other.error > @error { @error = other.error }
  if other.near_error > @near_error { @near_error = other.near_error }
}
