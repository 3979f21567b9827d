// How the claims ask the caller's comparison about two items.
//
// Each importer proves the claims again for its own comparison, so they have to suit any. Proof
// code therefore never calls `before` itself, and always goes through one of these.

// Which way to go through the combined order.
internal type Direction = forward | backward

// The comparison puts `a` strictly before `b`.
//
// One that builds a value, such as a text's lower case, could run out of room for it, and a lemma
// says nothing if a call in it doesn't return. This has an answer even then.
pub spec fn is_before<T>(a: T, b: T, before: fn(T, T) -> Bool) -> Bool {
  opaque

  ask(a, b, before) returns _ and ask(a, b, before)
}

// The prover can't follow proof code's own call of a function that compares floats, but it can
// follow a call that ordinary code makes. Unlike `limits.compare`, this one isn't counted.
inline fn ask<T>(a: T, b: T, before: fn(T, T) -> Bool) -> Bool { before(a, b) }
