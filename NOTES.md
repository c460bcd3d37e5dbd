# Notes

## Open questions about the spec
- May a `Sifting` have one more field? Its text can't tell of trusted samples unless it records them, so for now it has `trusted_aside`. A program needs no edit, unless it has a pattern that lists all four of a `Sifting`'s other fields, which then has to end with `..`.

## Rules that must always hold
1. Every counterexample breaks the law that it names when I call my functions on it again.
2. If my samples break a law, I'm told so.
3. A reported ordering cycle is a shortest one among my samples, and the earliest of those.
4. Unequal values that share a hash are never treated as a fault.
5. My order is called total, weak or partial only if it is so on all my samples, and broken only if it's none of those.
6. The samples that are blamed most are those in the most violations, whatever order I list them in.
7. Two different samples in one counterexample are never written alike.
8. Two different calls in one counterexample never read alike.
9. No value breaks a line of a report or of a sifting's text, or puts a control character into it. README.md lists those.
10. A value's written form, apart from any position in front, stands for only one text.
11. The samples that sifting keeps, checked by themselves, meet the kind of order that I need.
12. No sample is set aside needlessly. Its reason holds it and otherwise only kept samples, and breaks the named law when I call my functions again.
13. If my samples already meet that kind, none is set aside.
14. A sample that I trust is never set aside for the sake of one that I don't. If it's aside, it breaks a law that I need, alone or with kept samples that I trust.
15. If I trust no sample, the result is the same as if I'd said nothing about trust.
16. The reason of a sample that I trust holds only samples that I trust.
17. A sifting's text tells me whenever a sample that I trust stays aside.
18. Each sample that a report's first line names has its own position in front.

## Other rules
- With no samples, nothing is broken and the order is total.
- A value that doesn't tie with itself, such as a NaN, makes the order broken, and not partial.
- A bad hash or a bad equality is reported, but doesn't by itself make the order broken. Equal values that fail to tie do.
- An order that has both unordered values and unequal ones that tie is partial.
- A counterexample never uses one sample twice. If a law could only be broken that way, the simpler law that's also broken is reported in its place.
- A value that's listed twice is two samples.
- A sample whose own text is another's new name gets its position too. With the texts `0`, `0` and `#0 0`, the third is written `#2 #0 0`.
- A cycle is written from its earliest sample, in rising order.
- A cycle has only `less` steps, and `a < a` and `a < b < a` count as cycles. A loop that needs a tie is reported under the law that it breaks, and a `greater` that isn't matched by a `less` breaks `compare_symmetric`.
- Suspects with the same count are in the samples' order. The text lists the first five.
- Samples that break two laws together are two conflicts, as they're two violations in the report.
- A cycle is never a conflict or a reason, since a shortest one holds a violation of an earlier law.
- A reason is found after the putting back, so it may hold a sample that was put back, and needn't be a conflict for which its sample was chosen.
- Trusting every sample keeps the same ones as trusting none, and gives the same reasons. But if any stay aside, the two siftings aren't `==`, since their `trusted_aside` and their texts differ.
- In a report and in a sifting's text, every count has commas, as in `and 1,195 more`, and positions have none.
