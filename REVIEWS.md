# Reviews

## 2027-01-06, after "Keep the samples that I trust"
I found no bug.

### What I tried
Each of these was a separate program that imports the package.
- 30,000 drawn tables of up to 12 samples, with many ties, cycles, repeated values and planted faults, for every needed kind, and with none, some or all trusted. Each report's and sifting's whole text, the kept values and every reason matched my own model in Python.
- On the same tables, the trusted samples that were kept were always just those that are kept when they're sifted by themselves.
- Floats with a NaN and both zeros, tuples, records, optionals, borrowed and unique values, and no samples. As texts, quotes, control characters, `#0 0` and a whole report.
- A program that doesn't use trust, built against the package before and after the ticket. It printed the same, and still proves. One that uses trust proves and releases, and an impure `is_trusted` is refused.
- Ten kinds of comparison on 1,000 samples, each with four kinds of trust. The slowest sifting took 35 s, on random answers whose check took 16 s.

### For the owner to decide
README.md or NOTES.md already names the first three.
1. **A trusted sample can seem to be set aside for an untrusted one.** Sift the weights 100, 108 and 104, which tie when they're less than 5 apart. Need total, and trust 104 and 108. Then 104 is set aside for `ties_alike` with 108 and the untrusted 100, which is kept. That reads as if the ticket's promise were broken, but taking 100 out doesn't help: 104 still goes, for `ties_equal` with 108. Should a trusted sample's reason hold only trusted ones?
2. **Nothing points out that a trusted sample was set aside.** In the ticket's floats, a trusted NaN is listed like any other sample, and `kept_values()` lacks it. A caller who counts on keeping all that they trust has to look through `set_aside`. Is that warning enough?
3. **Some values are still hard to tell apart.** If `a` ties with an `a` that's followed by the invisible U+200B, the first line seems to say `a and a tie without being equal`. With `a and b` and `c`, it says `a and b and c tie`. Only `limiting_pair` settles it. Should that line always give positions?
4. **Trust can make sifting slower than README.md's "up to about three times" a check.** Take 0 to 999, where 0 is less than every other number, every other is less than 0, and the rest are unordered. Need partial, and trust 0, 1 and 2. In one run, sifting took 4.5 s and the check 1.2 s, which is nearly four times, and the worst that I saw. I take that to be within the ticket's "a few times".

### What's called proved
The claims bear out what README.md says of the findings, the verdict, the counts and sifting.

It said too much about the text. Only the number of lines and the absence of control characters are proved of the whole text, and the other claims are about the helpers that write its parts. In a copy, I made the first line name one sample twice, and each counterexample repeat its first call in place of the others. Every claim was still proved, though 27 tests failed. README.md now says which part is only tested.

## 2027-01-07, a second look, where the first didn't go
I found no bug.

### What I tried
Each of these was a separate project that imports the package.
- 4,000 drawn tables of 13 to 48 samples, with and without trust. Their shortest cycles had up to 45 steps, and 1,278 of them had a sample put back. Every counterexample, count, suspect, kept value and reason matched my own model in Python.
- README.md's first example and its example of trust in a user's `stet test`, and tests there on generated lists of numbers, texts and floats.
- Sixteen types in one program, such as sets, trees, decimals, durations, empty records and a type with its own `text`. Its functions loop, recurse, can panic or read a map. It proves and releases, as does a program under `must only panic explicitly`.
- Every Unicode character as part of a value, against README.md's rules for quotes and escapes, and values of 5 MB.
- Forty siftings in tasks at the same time, which gave the same texts as one at a time. Builds for JavaScript, WebAssembly and Python gave the same text as each other.
- The package before and after the ticket. Calls by label, through a generic wrapper, in a constant and inside another check printed the same. Six comparisons on 500 samples took about as long.
- Nineteen comparisons on 600 samples, with a sound and a faulty equality, and three kinds of trust. Sifting took at most 3.5 times as long as the check. Four comparisons on 2,000 samples took at most 2.5 times as long, and 16 MB.

### For the owner to decide
README.md names or hints at each of these.
1. **A panic doesn't say which samples caused it.** README.md advises including extremes. Check 50, 100, `Int.max_value()` and `Int.min_value()` with its own `compare`, and the test stops with an overflow at the line of `a - b`. It names no values, and there's no report. Should a panic name its samples?
2. **Trusting one odd sample can set nearly all the others aside.** Take 0 to 99 in their usual order, except that 0 ties with every number, and need weak. With no trust, 99 are kept. If 0 is trusted, only 0 and 1 are. That follows the ticket, but is README.md's "may mean that more are set aside" warning enough?
3. **README.md gives times only for an optimized build, though its main use is in a test.** Sift 0 to 999 with its `compare`, and need weak. A plain `stet test` gave up after 28 s, at its limit of steps, and advised `--optimized`, with which the test passed in 7 s. With 600 samples, the plain test passed in 6 s.
4. **A user's first `stet prove` can take longer than README.md's 50 s.** For the program with sixteen types, it took two minutes, in one run.
