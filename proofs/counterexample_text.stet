// Why positions tell calls apart.
part of counterexample_text

proof fn positions_tell_calls_apart(first: Call, second: Call, names: Names) {
  require every position in arguments(first) + arguments(second) { names.is_positioned(position) }
  claim if asked(first, names) == asked(second, names) { is_same_call(first, second) }

  if asked(first, names) != asked(second, names) { return }
  match (first, second) {
    (:equal(a, b, _), :equal(c, d, _)) => arguments_match("equal(", a, b, c, d, names)
    (:compare(a, b, _), :compare(c, d, _)) => arguments_match("compare(", a, b, c, d, names)
    (:hash(_, _), :hash(_, _)) => {}  // Different samples have different names.
    else => prove asked(first, names)[0] != asked(second, names)[0]
  }
}

// The first position says which text follows it, and so where the second position begins.
proof fn arguments_match(opening: [u8], a: Size, b: Size, c: Size, d: Size, names: Names) {
  require every position in [a, b, c, d] { names.is_positioned(position) }
  require opening + names.name(a) + ", " + names.name(b) + ")"
    == opening + names.name(c) + ", " + names.name(d) + ")"
  claim a == c and b == d

  naming.position_is_read_first(names, a, ", " + names.name(b) + ")", c, ", " + names.name(d) + ")")
  prove a == c
  naming.position_is_read_first(names, b, ")", d, ")")
}
