# laws
Checks that a type's equality, comparison and hash agree with each other, and names the few values that show each broken law. A comparator that's slightly inconsistent can scramble a sort or lose keys in a map, and this finds it in a test first.

Add it with `stet add PATH/TO/THIS/FOLDER local/laws`, and give it some samples and your three functions:

```stet
import local/laws { Ordering }

// Weights within 5 grams of each other count as the same.
fn compare(a: Int, b: Int) -> Ordering {
  if (a - b).abs() < 5 { :tied } else { Ordering.of(a, b) }
}

test "weights can be sorted" {
  report = laws.check([50, 100, 104, 108], (a, b) => a == b, compare, grams => u64.wrap(grams))
  expect report.objections(:weak) == ""
}
```

That test fails, and shows why:

```
Checked 4 samples and found 1 broken law. The order is broken.

Tied values must compare alike with any other (ties_alike, 1 violation).
  At #1, #2, #3:
    compare(100, 104) is tied
    compare(104, 108) is tied
    compare(100, 108) is less

In the most violations:
  #1 100 is in 1
  #2 104 is in 1
  #3 108 is in 1
```

demo/main.stet is a whole program, which finds a cycle in a comparator of file names.

## Your functions
- `equal` returns a Bool.
- `compare` returns `:less`, `:tied`, `:greater` or `:unordered`. `Ordering.of_sign(n)` adapts a comparator that returns a number, `Ordering.of_before(before(a, b), before(b, a))` a sort's test, and `Ordering.of` a type's own `<`.
- `hash` returns a u64. If your type has none, pass `_ => 0`, since unequal values may always share a hash.

They have to be pure, and the compiler refuses one that isn't.

Only the samples are judged, so include the awkward ones: extremes, near misses, and equal values that are spelled differently.

**If one of your functions panics, so does the check or the sifting. The panic names no samples, and you get no report.** Extremes often cause that. The `compare` above overflows at `a - b` if `Int.min_value()` is among the weights, where `i128(a) - b` wouldn't.

## How many samples
Time grows with the cube of their number, and memory with the square. All times here are measurements, and not limits.

**Up to about 300 samples suit a plain `stet test`,** which isn't optimized. There, sifting 300 took up to 2 s, and 500 up to 8 s. Sifting the weights 0 to 999 for `:weak` hit the test's limit of steps, after some 25 s. With more than 300, run `stet test --optimized`, in which those weights passed in under 10 s. Or begin the test with `set_time_limit(5m)`, and wait.

In an optimized build, checking 200 samples took about 0.1 s at most. 1,000 took some 10 MB and a few seconds, or 12 s when the answers were random.

Sifting takes longer than a check of the same samples, by a factor that depends on your functions and on what you trust. In optimized builds, on 600 to 2,000 samples, it has taken up to nearly four times as long. One such case is 0 to 999, where 0 gives `:less` against any other number, either way round, and the rest are unordered. If you need `:partial` and trust 0, 1 and 2, all the untrusted samples are set aside and then put back.

## The report
| | |
|-|-|
| `meets(kind)` | Whether every law is kept, and the order is of that kind or a stronger one. A sort needs `:weak`. |
| `objections(kind)` | The report's text, or "" if it meets that kind. |
| `"{report}"`, `describe(show)` | The report's text. `describe` is for values that can't be printed as they are. |
| `order` | `:total`, `:weak` if some unequal values tie, `:partial` if some are unordered, or `:broken`. |
| `limiting_pair` | The positions of two samples that make the order weak or partial. It may be one sample twice, if that ties with itself but doesn't equal itself. |
| `findings`, `finding(law)` | For each broken law, a counterexample's `positions`, the `calls` that show it, and a `violation_count`. |
| `values(finding)` | The counterexample's values. `law.is_broken_by(values, equal, compare, hash)` tries them again. |
| `suspects` | The samples that are in violations, beginning with those in the most. |

A violation is a set of different samples that breaks a law, however they're arranged. Cycles aren't counted, since a shortest one always holds a violation of another law.

| Law | What it asks | Makes the order broken |
|-|-|-|
| `equal_reflexive` | a equals a | no |
| `equal_symmetric` | if a equals b, then b equals a | no |
| `equal_transitive` | if a equals b and b equals c, then a equals c | no |
| `equal_hashes` | equal values have the same hash | no |
| `equal_ties` | equal values tie | yes |
| `compare_reflexive` | a ties with a | yes |
| `compare_symmetric` | swapping two values reverses their comparison | yes |
| `less_transitive` | if a < b and b < c, then a < c | yes |
| `ties_alike` | tied values compare alike with any other | yes |
| `no_cycles` | no chain a < b < … returns to a | yes |

## Sifting
A few odd samples can make every sample a suspect. `sift` sets samples aside so that the rest meet the weakest kind of order that you need. With the weights and the `compare` from above:

```stet
sifting = laws.sift([50, 100, 104, 108], (a, b) => a == b, compare, grams => u64.wrap(grams), :weak)
Console.print("{sifting}")
```

```
Set aside 1 of 4 samples. The order of the rest is weak.

Tied values must compare alike with any other (ties_alike, 1 set aside).
  #3 108
  At #1, #2, #3:
    compare(100, 104) is tied
    compare(104, 108) is tied
    compare(100, 108) is less
```

Each law that's some sample's reason has a paragraph, with its first five samples and the reason of the first.

| | |
|-|-|
| `kept`, `kept_values()` | The kept samples' positions and values, in your order. Positions are always those in your whole list. |
| `order` | The kind of order that they have, which may be stronger than you need. |
| `set_aside` | The other samples, in the order in which they were set aside. Each has a `position` and a `reason`, which has a `law`, and a counterexample's `positions` and `calls`. |
| `trusted_aside` | The positions of those among them that you trust (see below), in the same order. |
| `value(sample)`, `values(reason)` | The value of a sample that's aside, and those of a reason. `reason.law.is_broken_by(values, equal, compare, hash)` tries them again. |
| `"{sifting}"`, `describe(show)` | The text. |

Every violation is a conflict. So is each violation of two further laws, which only sifting uses. Each is about two different samples, either way round. Needing `:broken` is the same as needing `:partial`.

| Law | What it asks | If you need |
|-|-|-|
| `all_ordered` | no two values are unordered | `:weak` or `:total` |
| `ties_equal` | tied values are equal | `:total` |

So a reason's `law` is a `SiftingLaw`, which is `:all_ordered`, `:ties_equal`, or one of the report's laws, as in `:checked(:ties_alike)`. It has a `name()` and a `statement()`.

While there are conflicts among the kept samples, the sample in the most of them is set aside, and of several, the one that you listed last. Then those that are aside are tried once each, the most recent first, and put back if they make no conflict with those kept by then. **That needn't set aside the fewest possible, or the true cause of your bug.** Above, 108 is no more to blame than 100, and the fault is in `compare`.

A sample's reason is the first law, in the order of the two tables, that it breaks alone or with samples that are kept in the end, and the earliest such counterexample.

### Samples that you trust
If you know which samples are ordinary, give `sift` one more pure function, which says whether you trust a value. Others are then set aside in their place:

```stet
weights = [50, 100, 104, 108]
sifting = laws.sift(weights, (a, b) => a == b, compare, _ => 0, :weak, is_trusted: grams => grams > 100)
expect sifting.kept_values() == [50, 104, 108]  // 100 is set aside, and not 108.
```

Conflicts are counted as before, but the trusted samples are passed over when one is chosen. That may mean that more are set aside. Putting back and the reasons of untrusted samples follow the same rules. If you leave the function out, it's `laws.trust_nothing`.

**A trusted sample can still be set aside if it breaks a law alone or with other trusted ones,** since the rest always have to meet the kind that you need. Once no untrusted sample is in a conflict, the trusted ones are chosen by the usual rule. The reason of such a sample is the first law that it breaks alone or with kept samples that you also trust, and the earliest such counterexample.

If any trusted sample stays aside, and only then, the text ends with one more paragraph. It lists the first five, in the order in which they were set aside, and counts the rest. They're still in their laws' paragraphs too, unmarked. With the weights 100, 108 and 104, if you need `:total` and trust the last two, it's:

```
Trusted, but set aside:
  #2 104
```

## How values are written
These rules apply to a report and to a sifting, and also to the text that your own `show` returns.
- A value whose text is empty, begins or ends with a space, begins with a double quote, or holds a control character is written between double quotes, as in `hash("a\n")`. All other values are written as they are, even with a double quote further in.
- The control characters are codes 0 to 31 and 127, U+0080 to U+009F, U+2028 to U+202E, and U+2066 to U+2069. That's the whole list, so every other character is written as it is, even one that can't be seen.
- Inside the quotes, the escapes are `\n`, `\r`, `\t`, `\"` and `\\`. Any other control character up to 127 is `\x` with two lower-case hex digits. One above that has its code in lower-case hex with no leading zeros, as in `\u{85}` and `\u{2028}`.
- Each sample in a report's first line always has its position in front, once, as in `since #1 100 and #2 104 tie without being equal`. If the two are one sample, the line ends as in `since #0 1 ties with itself but doesn't equal itself.`
- If different samples of one counterexample would then be written alike, each of those gets its position in front, as in `equal(#0 0, #1 0)` for the floats 0.0 and -0.0.
- If two different calls of one counterexample would then read alike up to their closing parenthesis, every sample of that counterexample gets its position in front, once, as in `equal(#0 a, #1 a, a)` and `equal(#1 a, a, #0 a)`. A comma by itself is no reason for quotes or positions.

Values can still look alike to the eye in other ways, such as similar letters or invisible characters that aren't on that list. A comma in a value can hide where an argument ends, as ` and #1 ` can in the first line, and a value such as `#0 0` can pass for one with a position in front. The positions settle it: a counterexample's are on its `At` line, and the first line's are in `limiting_pair`.

## What's proved
These hold whenever a check or a sifting returns. They're proved for Int samples, with any `equal`, `compare`, `hash` and `is_trusted`, and any pure `show` (see proved.stet). The code never looks inside a sample, so other types take the same path.

About the findings:
- Every counterexample breaks the law that it names when the functions are called on it again, and it never uses one sample twice.
- If some different samples break a law, that law is reported once, with its earliest counterexample. That's the one with the lowest first position, then the lowest second, and so on.
- If the samples have an ordering cycle, a shortest one is reported, and of several, the earliest.
- A finding's `calls` are on its own samples, and have the answers that your functions give. None is missing, since any functions that gave those answers would break the law.
- A report has no findings exactly when, on the samples, equality is an equivalence, the comparison is an order in which equal values tie, and equal values have one hash. So a hash that unequal values share is never a fault.

About the verdict:
- The order is called total, weak, partial or broken exactly when it is so on the samples, by the definitions in textbook.stet.
- There's a `limiting_pair` exactly when the order is weak or partial. If it's weak, those samples tie without being equal, and if it's partial, they're unordered.
- `meets(kind)` is true, and `objections(kind)` is empty, exactly when no law is broken and the order is of that kind or a stronger one. Then equal samples tie and have one hash. For `:weak` or `:total`, the comparison is also what std's sorts ask for, on the samples.

About the counts:
- A `violation_count` is the number of sets of samples that break the law, as violation_counts.stet defines it.
- The `suspects` are just the samples that are in violations, each with the number that it's in. Those in more come first, and those in as many are in the samples' order.
- Listing the samples in another order changes no law's count, and no sample's.

About sifting, whichever samples you trust:
- Each sample is either kept or aside, once, and the kept ones are in your order.
- The kept samples, checked by themselves, meet the kind that you need, and that check gives the same `order`.
- No sample that's aside could be added to the kept ones. Its reason holds it and otherwise only kept samples, each once, and breaks a law that you need when your functions are called again.
- A sample's reason is the first law that you need and that it breaks, alone or with kept samples, and the earliest such counterexample. For a sample that you trust, only the kept samples that you trust count, so its reason holds no others. `no_cycles` isn't counted among those laws.
- A reason's `calls` are on its own samples, and have the answers that your functions give. None is missing.
- If your samples already meet the kind, none is set aside.
- A sample that you trust is never set aside for the sake of one that you don't. It's kept unless it breaks a law that you need, alone or with kept samples that you also trust.
- `trusted_aside` has just the trusted samples that stay aside, in order.

About the whole text of a report or a sifting, whatever `show` returns:
- No value adds a line, or any of the control characters that are listed above.
- If a sample that you trust stays aside, the sifting's text has a paragraph that's headed `Trusted, but set aside:`. That it comes last, lists the right samples and isn't there otherwise is only tested.

About the parts from which that text is put together. **That the text uses these parts, with the right samples and calls in each place, is only tested.**
- A value's written form, with any quotes and escapes, reads back as its text, so no other text is written the same way.
- The different samples of one counterexample, or of a report's first line, get different names. No name is empty, or begins or ends with a space.
- A report's first line has the position of each sample of the `limiting_pair`, after `since` or `and`.
- A counterexample's paragraph has a line for each call, with each argument by its own name and then the answer.
- Two different calls of one counterexample never read alike up to their closing parenthesis.

`stet prove` on your own program proves a few of these claims again, and the first time takes longer the more types of sample you have. With one type, it took about 30 s, or 50 s for a program that also sifts. With sixteen, it took two to three minutes.

## What's only tested
- That a check or a sifting always ends, and never panics unless your functions do. Indexes, lookups and counters are checked at run time where they aren't proved. The tests compare reports and siftings with slow models, and go up to 1,010 samples for a check and 2,000 for a sifting.
- Which samples are chosen and put back, with or without trust, and in what order, and that a cycle never has to be a reason. The slow model lists every conflict, and has cycles of up to three samples among its reasons.
- That trusting no sample gives the same result as leaving the function out, and that trusting every one only adds `trusted_aside` and its paragraph.
- That `value(sample)` is the right sample's, and how long sifting takes.
- That a name is the written form of the right sample's text, that its escapes are spelled just as above, that in a counterexample it has a position only when it needs one, and that the first line and the lists of samples put each value in its place. The tests read drawn texts back from reports, and awkward ones from siftings.
- That it's just when two of its calls would read alike that a counterexample's samples all get their positions, once each. The tests compare drawn calls with a slow model.
- That the text gives the report's or the sifting's own verdict, counts and positions, with its paragraphs in order. The tests read them back from drawn reports and siftings.
- The rest of the text, by examples. Each law has one, for its statement, which calls it shows, and their order.
- That a report with findings always has suspects, and that `objections` gives the whole text when it isn't empty.
- `Ordering.of`, `of_sign` and `of_before`, by examples.
