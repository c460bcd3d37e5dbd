# laws
Checks that a type's equality, comparison and hash agree with each other, and names the few values that show each broken law. A comparator that's slightly inconsistent can scramble a sort or lose keys in a map, and this finds it in a test first.

Add it with `stet add PATH/TO/THIS/FOLDER local/laws`, and give it some samples and your three functions:

```stet
import local/laws { Ordering }

// Weights within 5 grams of each other count as the same.
fn compare(a: Int, b: Int) -> Ordering {
  if (a - b).abs() < 5 { :tied } else { Ordering.of(a, b) }
}

test "weights can be sorted" {
  report = laws.check([50, 100, 104, 108], (a, b) => a == b, compare, grams => u64.wrap(grams))
  expect report.objections(:weak) == ""
}
```

That test fails, and shows why:

```
Checked 4 samples and found 1 broken law. The order is broken.

Tied values must compare alike with any other (ties_alike, 1 violation).
  At #1, #2, #3:
    compare(100, 104) is tied
    compare(104, 108) is tied
    compare(100, 108) is less

In the most violations:
  #1 100 is in 1
  #2 104 is in 1
  #3 108 is in 1
```

demo/main.stet is a whole program, which finds a cycle in a comparator of file names.

## Your functions
- `equal` returns a Bool.
- `compare` returns `:less`, `:tied`, `:greater` or `:unordered`. `Ordering.of_sign(n)` adapts a comparator that returns a number, `Ordering.of_before(before(a, b), before(b, a))` a sort's test, and `Ordering.of` a type's own `<`.
- `hash` returns a u64. If your type has none, pass `_ => 0`, since unequal values may always share a hash.

They have to be pure, and the compiler refuses one that isn't. If one panics, so does the check.

Only the samples are judged, so include the awkward ones: extremes, near misses, and equal values that are spelled differently. Time grows with the cube of their number, and memory with the square. In an optimized build, 200 samples took under 0.1 s, and 1,000 took 2 to 7 s and 10 MB.

## The report
| | |
|-|-|
| `meets(kind)` | Whether every law is kept, and the order is of that kind or a stronger one. A sort needs `:weak`. |
| `objections(kind)` | The report's text, or "" if it meets that kind. |
| `"{report}"`, `describe(show)` | The report's text. `describe` is for values that can't be printed as they are. |
| `order` | `:total`, `:weak` if some unequal values tie, `:partial` if some are unordered, or `:broken`. |
| `limiting_pair` | The positions of two samples that make the order weak or partial. |
| `findings`, `finding(law)` | For each broken law, a counterexample's `positions`, the `calls` that show it, and a `violation_count`. |
| `values(finding)` | The counterexample's values. `law.is_broken_by(values, equal, compare, hash)` tries them again. |
| `suspects` | The samples that are in violations, beginning with those in the most. |

A violation is a set of different samples that breaks a law, however they're arranged. Cycles aren't counted, since a shortest one always holds a violation of another law.

| Law | What it asks | Makes the order broken |
|-|-|-|
| `equal_reflexive` | a equals a | no |
| `equal_symmetric` | if a equals b, then b equals a | no |
| `equal_transitive` | if a equals b and b equals c, then a equals c | no |
| `equal_hashes` | equal values have the same hash | no |
| `equal_ties` | equal values tie | yes |
| `compare_reflexive` | a ties with a | yes |
| `compare_symmetric` | swapping two values reverses their comparison | yes |
| `less_transitive` | if a < b and b < c, then a < c | yes |
| `ties_alike` | tied values compare alike with any other | yes |
| `no_cycles` | no chain a < b < … returns to a | yes |

## How values are written
These rules also apply to the text that your own `show` returns.
- A value whose text is empty, begins or ends with a space, or holds a control character (codes 0 to 31, and 127) is written between double quotes, as in `hash("a\n")`. Inside them, the escapes are `\n`, `\r`, `\t`, `\"` and `\\`, and `\x` with two lower-case hex digits for any other control character. All other values are written as they are.
- If different samples of one counterexample would then be written alike, each of those gets its position in front, as in `equal(#0 0, #1 0)` for the floats 0.0 and -0.0. So do the two samples that the first line names.

Values can still look alike to the eye in other ways, such as similar letters or invisible characters outside ASCII. The positions settle it: a counterexample's are on its `At` line, and the first line's are in `limiting_pair`.

## What's proved
- Every counterexample breaks the law that it names when the functions are called on it again.
- If some different samples break a law, that law is reported, with the counterexample that has the earliest first position, then the earliest second, and so on.
- If the samples have an ordering cycle, one is reported, and none among them is shorter, or as short and earlier in that same way.
- A report has no findings exactly when, on the samples, equality is an equivalence, the comparison is an order in which equal values tie, and equal values have one hash. So a hash that unequal values share is never a fault.
- The order is called total, weak, partial or broken exactly when it is so on the samples, by the definitions in textbook.stet.

The proofs are checked for Int samples with any three functions, and cover the calls that return. The code never looks inside a sample, so other types take the same path.

The counts, the ranking of suspects, a finding's `calls` and the report's `limiting_pair` are only tested, against a slow model. That values stay on their lines and can be told apart is only tested, by reading drawn texts back from reports. The rest of the text, `meets`, `objections` and the `Ordering` adapters are tested by examples.
