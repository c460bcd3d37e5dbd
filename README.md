# laws
This package checks that a type's equality, comparison and hash agree with each other, and names the few values that show each broken law. A comparator that's slightly inconsistent can scramble a sort or lose keys in a map, and a check finds that in a test first. The package can also *sift* your samples, which sets the troublesome ones aside so that the rest are lawful.

To see it at work, run `stet run demo/main.stet` in this folder. The demo finds a cycle in a comparator of file names, and then checks a mended one.

To use it, run `stet add PATH/TO/THIS/FOLDER local/laws` in your own project. Each example below is a whole file. Save the first as src/weights.stet and run `stet test`. Save either of the others as src/main.stet and run `stet run`.

## Checking
Give `check` some samples and your three functions:

```stet
import local/laws { Ordering }

// Weights within 5 grams of each other count as the same.
fn compare(a: Int, b: Int) -> Ordering {
  if (a - b).abs() < 5 { :tied } else { Ordering.of(a, b) }
}

test "weights can be sorted" {
  report = laws.check([50, 100, 104, 108], (a, b) => a == b, compare, grams => u64.wrap(grams))
  expect report.objections(:weak) == ""
}
```

That test fails, and shows why:

```
Checked 4 samples and found 1 broken law. The order is broken.

Tied values must compare alike with any other (ties_alike, 1 violation).
  At #1, #2, #3:
    compare(100, 104) is tied
    compare(104, 108) is tied
    compare(100, 108) is less

In the most violations:
  #1 100 is in 1
  #2 104 is in 1
  #3 108 is in 1
```

Only the samples are judged, so include the awkward ones, such as extremes, near misses, and equal values that are spelled differently. Up to about 300 samples suit a plain test.

### Your functions
- `equal` returns a Bool.
- `compare` returns `:less`, `:tied`, `:greater` or `:unordered`. `Ordering.of_sign(n)` adapts a comparator that returns a number, `Ordering.of_before(before(a, b), before(b, a))` a sort's test, and `Ordering.of` a type's own `<`.
- `hash` returns a u64. If your type has none, pass `_ => 0`, since unequal values may always share a hash.

They have to be pure, and the compiler refuses one that isn't.

**If one of your functions panics, so does the check or the sifting. The panic names no samples, and you get no report.** Extremes often cause that. The `compare` above overflows at `a - b` if `Int.min_value()` is among the weights, where `i128(a) - b` wouldn't.

### The report
| Name | What it gives |
|-|-|
| `meets(kind)` | It's true if every law is kept, and the order is of that kind or a stronger one. A sort needs `:weak`. |
| `objections(kind)` | It returns the report's text, or "" if the report meets that kind. |
| `"{report}"`, `describe(show)` | Both give the report's text. Use `describe` for values that can't be printed as they are. |
| `order` | It's `:total`, or `:weak` if some unequal values tie, `:partial` if some are unordered, or `:broken`. |
| `limiting_pair` | These are the positions of two samples that make the order weak or partial. They may be one sample twice, if that ties with itself but doesn't equal itself. |
| `findings`, `finding(law)` | Each broken law has a finding, with a counterexample's `positions`, the `calls` that show it, and a `violation_count`. |
| `values(finding)` | It returns the counterexample's values. `law.is_broken_by(values, equal, compare, hash)` tries them again. |
| `suspects` | These are the samples that are in violations, beginning with those in the most. |

**`values` is only for the findings of the same report.** It looks the positions up in that report's samples, so with another report's finding it may panic, or return the wrong values.

### The laws
| Law | What it asks | Makes the order broken |
|-|-|-|
| `equal_reflexive` | a equals a | no |
| `equal_symmetric` | if a equals b, then b equals a | no |
| `equal_transitive` | if a equals b and b equals c, then a equals c | no |
| `equal_hashes` | equal values have the same hash | no |
| `equal_ties` | equal values tie | yes |
| `compare_reflexive` | a ties with a | yes |
| `compare_symmetric` | swapping two values reverses their comparison | yes |
| `less_transitive` | if a < b and b < c, then a < c | yes |
| `ties_alike` | tied values compare alike with any other | yes |
| `no_cycles` | no chain a < b < … returns to a | yes |

A *violation* is a set of different samples that breaks a law, however they're arranged. Cycles aren't counted, since a shortest one always holds a violation of another law.

## Sifting
A few odd samples can make every sample a suspect. `sift` takes the same arguments as `check`, and then the weakest kind of order that you need. It sets samples aside so that the rest meet that kind:

```stet
import local/laws { Ordering }

// Weights within 5 grams of each other count as the same.
fn compare(a: Int, b: Int) -> Ordering {
  if (a - b).abs() < 5 { :tied } else { Ordering.of(a, b) }
}

fn main() {
  weights = [50, 100, 104, 108]
  sifting = laws.sift(weights, (a, b) => a == b, compare, grams => u64.wrap(grams), :weak)
  Console.print("{sifting}")
}
```

That prints:

```
Set aside 1 of 4 samples. The order of the rest is weak.

Tied values must compare alike with any other (ties_alike, 1 set aside).
  #3 108
  At #1, #2, #3:
    compare(100, 104) is tied
    compare(104, 108) is tied
    compare(100, 108) is less
```

Each sample that's aside has a *reason*, which is a law that it breaks alone or with kept samples. The text has a paragraph for each such law, with its first five samples and the reason of the first.

**Sifting needn't set aside the fewest samples possible, or the true cause of your bug.** Above, 108 is no more to blame than 100, and the fault is in `compare`.

### The sifting
| Name | What it gives |
|-|-|
| `kept`, `kept_values()` | These are the kept samples' positions and values, in your order. Positions are always those in your whole list. |
| `order` | This is the kind of order that the kept samples have, which may be stronger than you need. |
| `set_aside` | These are the other samples, in the order in which they were set aside. Each has a `position` and a `reason`, which has a `law`, and a counterexample's `positions` and `calls`. |
| `trusted_aside` | These are the positions of the trusted ones among them, in the same order. |
| `value(sample)`, `values(reason)` | They return the value of a sample that's aside, and the values of a reason. `reason.law.is_broken_by(values, equal, compare, hash)` tries those again. |
| `"{sifting}"`, `describe(show)` | Both give the sifting's text. |

**`value` and `values` are only for the samples and reasons of the same sifting.** With another sifting's they may panic, or return the wrong values.

### How samples are chosen
Every violation is a *conflict*. So is each violation of two further laws, which only sifting uses. Each of those is about two different samples, either way round. Needing `:broken` is the same as needing `:partial`.

| Law | What it asks | If you need |
|-|-|-|
| `all_ordered` | no two values are unordered | `:weak` or `:total` |
| `ties_equal` | tied values are equal | `:total` |

So a reason's `law` is a `SiftingLaw`, which is `:all_ordered`, `:ties_equal`, or one of the report's laws, as in `:checked(:ties_alike)`. It has a `name()` and a `statement()`.

While there are conflicts among the kept samples, the sample in the most of them is set aside, and of several, the one that you listed last. Then those that are aside are tried once each, the most recent first, and put back if they make no conflict with those kept by then.

A sample's reason is the first law, in the order of the two tables of laws, that it breaks alone or with samples that are kept in the end, and the earliest such counterexample. A cycle is never a conflict or a reason.

### Samples that you trust
If you know which samples are ordinary, give `sift` one more pure function, `is_trusted`, which says whether you trust a value. Others are then set aside in their place. If you leave the function out, it's `laws.trust_nothing`.

```stet
import local/laws { Ordering }

// Weights within 5 grams of each other count as the same.
fn compare(a: Int, b: Int) -> Ordering {
  if (a - b).abs() < 5 { :tied } else { Ordering.of(a, b) }
}

fn is_heavy(grams: Int) -> Bool { grams > 100 }

fn main() {
  weights = [50, 100, 104, 108]
  weak = laws.sift(weights, (a, b) => a == b, compare, _ => 0, :weak, is_trusted: is_heavy)
  Console.print("Kept {weak.kept_values()}\n")

  total = laws.sift(weights, (a, b) => a == b, compare, _ => 0, :total, is_trusted: is_heavy)
  Console.print("{total}")
}
```

For a weak order, 100 now goes in place of 108. A total order can't have both 104 and 108, so one of those goes although it's trusted:

```
Kept [50, 104, 108]

Set aside 2 of 4 samples. The order of the rest is total.

Tied values must be equal (ties_equal, 2 set aside).
  #1 100
  #3 108
  At #1, #2:
    compare(100, 104) is tied
    equal(100, 104) is false

Trusted, but set aside:
  #3 108
```

**A trusted sample only stays aside if it breaks a law alone or with other trusted ones.** Conflicts are counted in the same way, but trusted samples are passed over until no untrusted one is in a conflict, which may mean that more are set aside. Then the trusted ones are chosen by the usual rule. Putting back and the reasons of untrusted samples follow the same rules as without trust, but a trusted sample's reason is looked for only among the kept samples that you also trust.

If any trusted sample stays aside, and only then, the text ends with the paragraph `Trusted, but set aside:`. It lists the first five, in the order in which they were set aside, and counts the rest. They're still in their laws' paragraphs too, unmarked.

## What's proved
These promises hold whenever a check or a sifting returns. They're proved for Int samples, with any `equal`, `compare`, `hash` and `is_trusted`, and any pure `show`. The code never looks inside a sample, so other types take the same path.

The names in parentheses are the functions whose claims say so. Those without a module are in promises/.

### The findings
- Every counterexample breaks the law that it names when the functions are called on it again, and it never uses one sample twice (`counterexamples_are_true_and_earliest`, `laws.check`).
- If some different samples break a law, that law is reported once, with its earliest counterexample. That's the one with the lowest first position, then the lowest second, and so on. If the samples have an ordering cycle, a shortest one is reported, and of several, the earliest (`counterexamples_are_true_and_earliest`, `laws.check`).
- A finding's `calls` are on its own samples, and have the answers that your functions give. None is missing, since any functions that gave those answers would break the law (`calls_are_true_and_complete`).
- A report has no findings exactly when, on the samples, equality is an equivalence, the comparison is an order in which equal values tie, and equal values have one hash. So a hash that unequal values share is never a fault (`laws.check`).

### The verdict
- The order is called total, weak, partial or broken exactly when it is so on the samples, by the definitions in textbook.stet (`laws.check`).
- There's a `limiting_pair` exactly when the order is weak or partial. If it's weak, those samples tie without being equal, and if it's partial, they're unordered (`limiting_pair_shows_the_kind`).
- `meets(kind)` is true, and `objections(kind)` is empty, exactly when no law is broken and the order is of that kind or a stronger one. Then equal samples tie and have one hash. For `:weak` or `:total`, the comparison is also what std's sorts ask for, on the samples (`only_lawful_functions_pass`, `objections_are_empty_on_a_pass`).

### The counts
- A `violation_count` is the number of sets of samples that break the law, as violation_counts.stet defines it (`laws.check`).
- The `suspects` are just the samples that are in violations, each with the number that it's in. Those in more come first, and those in as many are in the samples' order (`laws.check`).
- Listing the samples in another order changes no law's count, and no sample's (`counts_ignore_sample_order`).

### Sifting, whichever samples you trust
- Each sample is either kept or aside, once, and the kept ones are in your order (`laws.sift`).
- The kept samples, checked by themselves, meet the kind that you need, and that check gives the same `order` (`kept_samples_meet_the_kind`).
- If your samples already meet the kind, none is set aside (`lawful_samples_are_all_kept`).
- No sample that's aside could be added to the kept ones. Its reason holds it and otherwise only kept samples, each once, and breaks a law that you need when your functions are called again (`reasons_are_true_and_earliest`).
- A sample's reason is the first law that you need and that it breaks, alone or with kept samples, and the earliest such counterexample. For a sample that you trust, only the kept samples that you trust count, so its reason holds no others. `no_cycles` isn't counted among those laws (`reasons_are_true_and_earliest`).
- A reason's `calls` are on its own samples, and have the answers that your functions give. None is missing (`laws.sift`).
- A sample that you trust is never set aside for the sake of one that you don't. It's kept unless it breaks a law that you need, alone or with kept samples that you also trust (`trusted_never_yield_to_untrusted`).
- `trusted_aside` has just the trusted samples that stay aside, in order (`laws.sift`).

### The text, whatever `show` returns
These two are proved of the whole text of a report or a sifting:
- No value adds a line, or any of the control characters that are listed under "How values are written" (`no_value_breaks_a_reports_lines`, `no_value_breaks_a_siftings_lines`).
- If a sample that you trust stays aside, the sifting's text has a paragraph that's headed `Trusted, but set aside:` (`trusted_losses_are_told`). That it comes last, lists the right samples and isn't there otherwise is only tested.

The rest are proved of the parts from which that text is put together. **That the text uses these parts, with the right samples and calls in each place, is only tested.**
- A value's written form, with any quotes and escapes, reads back as its text, so no other text is written the same way (`naming.legible`, `naming.stands_for_one_text`).
- The different samples of one counterexample, or of a report's first line, get different names. No name is empty, or begins or ends with a space (`naming.never_written_alike`, `naming.Names.of`).
- A report's first line has the position of each sample of the `limiting_pair`, after `since` or `and` (`report_text.report_summary`).
- A counterexample's paragraph has a line for each call, with each argument by its own name and then the answer (`counterexample_text.named_paragraph`).
- Two different calls of one counterexample never read alike up to their closing parenthesis (`counterexample_text.unambiguous_names`).

## What's only tested
- A check or a sifting always ends, and never panics unless your functions do. Indexes, lookups and counters are checked at run time where they aren't proved. The tests compare reports and siftings with slow models, and go up to 1,010 samples for a check and 2,000 for a sifting.
- Samples are chosen and put back as described above, with or without trust, and a cycle never has to be a reason. The slow model lists every conflict, and has cycles of up to three samples among its reasons.
- Trusting no sample gives the same result as leaving the function out, and trusting every one only adds `trusted_aside` and its paragraph.
- `value(sample)` returns the right sample's value.
- On the large cases of test/large_sifting.stet, sifting takes at most ten times as long as a check, plus a second.
- A name is the written form of the right sample's text, its escapes are spelled just as below, and in a counterexample it has a position only when it needs one. The first line and the lists of samples put each value in its place. The tests read drawn texts back from reports, and awkward ones from siftings.
- A counterexample's samples all get their positions, once each, just when two of its calls would read alike. The tests compare drawn calls with a slow model.
- The text gives the report's or the sifting's own verdict, counts and positions, with its paragraphs in order. The tests read them back from drawn reports and siftings.
- A report with findings always has suspects, and `objections` gives the whole text when it isn't empty.
- The rest of the text is tested by examples. Each law has one, for its statement, which calls it shows, and their order.
- `Ordering.of`, `of_sign` and `of_before` are tested by examples, and test/readme.sh runs the examples on this page.

## How long it takes
Time grows with the cube of the number of samples, and memory with its square. All times here are measurements, and not limits.

**Up to about 300 samples suit a plain `stet test`,** which isn't optimized. There, sifting 300 took up to 2 s, and 500 up to 8 s. Sifting the weights 0 to 999 with the `compare` above for `:weak` hit the test's limit of steps, after some 25 s. With more than 300, run `stet test --optimized`, in which those weights passed in under 10 s. Or begin the test with `set_time_limit(5m)`, and wait.

In an optimized build, checking 200 samples took about 0.1 s at most. Checking 1,000 took some 10 MB and a few seconds, or 12 s when the answers were random.

Sifting takes longer than a check of the same samples, by a factor that depends on your functions and on what you trust. In optimized builds, on 600 to 2,000 samples, it has taken up to nearly four times as long. One such case is 0 to 999, where 0 gives `:less` against any other number, either way round, and the rest are unordered. If you need `:partial` and trust 0, 1 and 2, all the untrusted samples are set aside and then put back.

`stet prove` on your own program proves a few of the package's claims again, and the first time takes longer the more types of sample you have. With one type, it took about 30 s, or 50 s for a program that also sifts. With sixteen, it took two to three minutes.

## How values are written
These rules apply to a report and to a sifting, and also to the text that your own `show` returns.
- A value whose text is empty, begins or ends with a space, begins with a double quote, or holds a control character is written between double quotes, as in `hash("a\n")`. All other values are written as they are, even with a double quote further in.
- The control characters are codes 0 to 31 and 127, U+0080 to U+009F, U+2028 to U+202E, and U+2066 to U+2069. That's the whole list, so every other character is written as it is, even one that can't be seen.
- Inside the quotes, the escapes are `\n`, `\r`, `\t`, `\"` and `\\`. Any other control character up to 127 is `\x` with two lower-case hex digits. One above that has its code in lower-case hex with no leading zeros, as in `\u{85}` and `\u{2028}`.
- Each sample in a report's first line always has its position in front, once, as in `since #1 100 and #2 104 tie without being equal`. If the two are one sample, the line ends as in `since #0 1 ties with itself but doesn't equal itself.`
- If different samples of one counterexample would then be written alike, each of those gets its position in front, as in `equal(#0 0, #1 0)` for the floats 0.0 and -0.0.
- If two different calls of one counterexample would then read alike up to their closing parenthesis, every sample of that counterexample gets its position in front, once, as in `equal(#0 a, #1 a, a)` and `equal(#1 a, a, #0 a)`. A comma by itself is no reason for quotes or positions.

Values can still look alike to the eye in other ways, such as similar letters or invisible characters that aren't on that list. A comma in a value can hide where an argument ends, as ` and #1 ` can in the first line, and a value such as `#0 0` can pass for one with a position in front. The positions settle it: a counterexample's are on its `At` line, and the first line's are in `limiting_pair`.
