# Notes

## Rules that must always hold
1. Every counterexample breaks the law that it names when I call my functions on it again.
2. If my samples break a law, I'm told so.
3. A reported ordering cycle is a shortest one among my samples, and the earliest of those.
4. Unequal values that share a hash are never treated as a fault.
5. My order is called total, weak or partial only if it is so on all my samples, and broken only if it's none of those.
6. The samples that are blamed most are those in the most violations, whatever order I list them in.
7. The samples that sifting keeps, checked by themselves, meet the kind of order that I need.
8. No sample is set aside needlessly, so none is if my samples already meet that kind. Each one that's aside has a reason, which holds it and otherwise only kept samples, and breaks a law that I need when I call my functions again. If I trust the sample, its reason holds only samples that I trust, so it's never aside for the sake of one that I don't.
9. A sifting's text tells me whenever a sample that I trust stays aside.
10. I can tell which sample is meant. In one counterexample, two different samples are never written alike, and two different calls never read alike. In a report's first line, each sample has its own position in front.
11. A value's written form, apart from any position in front, stands for only one text.
12. No value breaks a line of a report or of a sifting's text, or puts a control character into it. README.md lists those.

## Other rules
- With no samples, nothing is broken and the order is total.
- A value that's listed twice is two samples.
- An order that has both unordered values and unequal ones that tie is partial.
- If a law could only be broken by using one sample twice, the simpler law that's also broken is reported in its place.
- A cycle is written from its earliest sample, in rising order.
- A cycle has only `less` steps, and `a < a` and `a < b < a` count as cycles. A loop that needs a tie is reported under the law that it breaks, and a `greater` that isn't matched by a `less` breaks `compare_symmetric`.
- Samples that break two laws together are two violations in a report, and two conflicts in sifting.
- A reason may hold a sample that was put back, and needn't be a conflict for which its own sample was chosen.
- A report's text lists the first five suspects, and counts the rest.
- A sample whose own text is another's new name gets its position too. With the texts `0`, `0` and `#0 0`, the third is written `#2 #0 0`.
- In a report and in a sifting's text, every count has commas, as in `and 1,195 more`, and positions have none.
