// Puts a counterexample into words, for a report or a sifting.
part proofs/counterexample_text

import ./evidence { Call }
import ./layout { has_lines }
import ./naming { Names, is_one_line }

// Writes the opening lines, then the counterexample's `At` line, and then a line for each call.
pub fn counterexample_paragraph(
  opening: [Text],
  positions: [Size],
  calls: [Call],
  text_at: fn(Size) -> Text,
) -> Text {
  proved require every line in opening { is_one_line(line) }
  claim has_lines(result, opening.size + 1 + calls.size)

  names = unambiguous_names(calls, Names.new(positions, text_at))
  named_paragraph(opening, positions, calls, names)
}

// A comma in a value can hide where an argument ends. If that makes two calls read alike, every
// sample gets its position.
fn unambiguous_names(calls: [Call], take names: Names) -> Names {
  claim are_unambiguous(calls, result)

  questions = calls.map(call => question(call, names))
  if Set.of(questions).size == calls.size { return names }
  positioned = names.with_all_positions()
  prove every first in calls {
    every second in calls {
      if asked(first, positioned) == asked(second, positioned) { is_same_call(first, second) }
    }
  } by {
    positions_tell_calls_apart(first, second, positioned)
  }

  positioned
}

// This is given no samples, so it can only write them by their names.
fn named_paragraph(opening: [Text], positions: [Size], calls: [Call], names: Names) -> Text {
  proved require every line in opening { is_one_line(line) }
  proved require are_unambiguous(calls, names)
  claim has_lines(result, opening.size + 1 + calls.size)
  claim result.bytes.parts('\n').size == opening.size + 1 + calls.size
  claim every i, call in calls {
    result.bytes.parts('\n')[opening.size + 1 + i] == "    " + written(call, names)
  }

  var lines = copy opening
  lines.push("  At {position_list(positions)}:")
  for done, call in calls {
    invariant lines.size == opening.size + 1 + done
    invariant every i in 0..done {
      lines[opening.size + 1 + i] == "    " + written(calls[i], names)
    }

    lines.push("    {call_line(call, names)}")
  }

  proof layout.joined_lines(lines)
  lines.join("\n")
}

fn position_list(positions: [Size]) -> Text {
  claim is_one_line(result)

  positions.map(position => "#{position}").join(", ")
}

// A call is written with each argument by its own name, and then the answer.
spec fn written(call: Call, names: Names) -> [u8] {
  asked(call, names) + " is " + match call {
    :equal(_, _, true) => "true"
    :equal(_, _, false) => "false"
    :compare(_, _, answer) => answer.name
    :hash(_, answer) => signed_decimal(answer)
  }
}

// How a call reads up to its closing parenthesis.
spec fn asked(call: Call, names: Names) -> [u8] {
  match call {
    :equal(a, b, _) => "equal(" + names.name(a) + ", " + names.name(b) + ")"
    :compare(a, b, _) => "compare(" + names.name(a) + ", " + names.name(b) + ")"
    :hash(a, _) => "hash(" + names.name(a) + ")"
  }
}

// Two calls only read alike if they're of one function on the same samples.
spec fn are_unambiguous(calls: [Call], names: Names) -> Bool {
  every first in calls {
    every second in calls {
      if asked(first, names) == asked(second, names) { is_same_call(first, second) }
    }
  }
}

spec fn is_same_call(first: Call, second: Call) -> Bool {
  match (first, second) {
    (:equal(a, b, _), :equal(c, d, _)) | (:compare(a, b, _), :compare(c, d, _)) => a == c and b == d
    (:hash(a, _), :hash(b, _)) => a == b
    else => false
  }
}

fn call_line(call: Call, names: Names) -> Text {
  claim is_one_line(result)
  claim result == written(call, names)

  reply = match call {
    :equal(_, _, answer) => "{answer}"
    :compare(_, _, answer) => "{answer.name}"
    :hash(_, answer) => "{answer}"
  }

  "{question(call, names)} is {reply}"
}

fn question(call: Call, names: Names) -> Text {
  claim is_one_line(result)
  claim result == asked(call, names)
  claim arguments(call).all(position => names.has(position))

  match call {
    :equal(a, b, _) => "equal({names.of(a)}, {names.of(b)})"
    :compare(a, b, _) => "compare({names.of(a)}, {names.of(b)})"
    :hash(a, _) => "hash({names.of(a)})"
  }
}

spec fn arguments(call: Call) -> [Size] {
  match call {
    :equal(a, b, _) | :compare(a, b, _) => [a, b]
    :hash(a, _) => [a]
  }
}
