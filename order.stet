// How the package uses the caller's comparison. Other files pass `before` on, and never call it.
// - Code that runs calls `compare`.
// - Claims, spec functions and lemmas say `is_before`.

// Which way to go through the combined order.
internal type Direction = forward | backward

// Returns `before(a, b)`. A claim can't count the calls of a closure, so the limits on comparisons
// count the calls of this. Only the tests would count a comparison that went around it.
internal inline fn compare<T>(a: T, b: T, before: fn(T, T) -> Bool) -> Bool { before(a, b) }

// The comparison puts `a` strictly before `b`.
//
// Each importer proves the claims again for its own comparison, so they have to suit any. One that
// builds a value, such as a text's lower case, could run out of room for it, and a lemma says
// nothing if a call in it doesn't return. This has an answer even then.
pub spec fn is_before<T>(a: T, b: T, before: fn(T, T) -> Bool) -> Bool {
  opaque

  ask(a, b, before) returns _ and ask(a, b, before)
}

// Only `is_before` uses this, so it never runs. It's ordinary code because the prover can't follow
// proof code's own call of a function that compares floats. It's kept apart from `compare` so that
// a slip there can't change what the claims mean too.
inline fn ask<T>(a: T, b: T, before: fn(T, T) -> Bool) -> Bool { before(a, b) }
