# Notes

## Open questions
- **How is a matrix of measured, irrational or floating-point entries meant to get in?** The spec asks for an exact factoring, so entries are exact fractions and there is no tolerance: a rotation written to six places has a determinant such as 1.00000031, and is refused. The refusal gives the determinant, and the caller can divide a row by it on purpose.
- **Which samples are "permitted"?** The caller names one range for all bands when it asks for a plan. Samples are stored as i32, before and after.
- **Do products and sums count as "intermediate values"?** They do here, so a plan's width is often far more than its bands need. It states the bands' own width too.
- **Should a plan with a useless error bound be refused?** The spec sets no limit, so the caller has to look. A low `max_width` can give a bound as large as the samples. An option for the most error would refuse those.
- **Should a matrix of integers always be transformed without error?** Its n + 1 steps may need fractions, so `7 5; 11 8` has an error bound of 4. More steps could make it exact.
- **Is a quick search enough for six or more bands?** It can miss the best order. Where the bands only just fit in an i32, it can miss them all: about 1 in 50 refusals of 11 bands of 29 bits is needless. Climbing from orders that don't fit would make refusals slower.
- **Can a saved plan come from someone who means harm?** It's taken that it can't. Reading one has no limit on its steps, so 5 KB of made-up JSON takes 7 seconds to refuse, and longer text far longer. Refusing more than n + 1 steps would curb that, but would keep this version from reading longer plans that a later one might write.
- **Should a plan with no checksum of its range still open?** It does, by rule 7. If that range is damaged, `inverse` may refuse good samples, but it never gives wrong ones. Saving such plans again protects them.

## Rules that must always hold
1. I get my original samples back, bit for bit.
2. No value along the way needs more bits than the plan says.
3. Each transformed sample is within the plan's error bound of the true matrix product.
4. The steps, before rounding, multiply out to exactly my matrix.
5. A matrix is refused if its determinant isn't exactly 1 or -1, and is never rescaled for me.
6. A call that refuses my samples leaves all of them as they were.
7. A plan that I saved with any version still opens, and damage never turns it into another plan.

Rules 1 to 3 are about permitted samples, and what a plan makes of them. Anything else is refused. Rule 7 can't cover the input range of a plan that was saved without a checksum of it.

## Other rules
- A step rounds to the nearest integer, and a tie goes up.
- A step uses the fewest fraction bits, up to 31, that keep its rounded weights from moving its sum by more than about 1/64. It uses fewer if the width limit or an i32 weight can't hold that many.
- A matrix with a good determinant is refused as too wide if no order that was tried keeps its bands in an i32 and its sums within `max_width`. It's never refused at the width of a plan that `compare_plans` lists with no limit.
- The inverse refuses a pixel that no permitted pixel transforms to. It can't notice damage that turns one possible output into another.
- The width is two's complement, so unsigned 8-bit samples need 9 bits.
- In a matrix's text, commas or spaces separate entries, and newlines or semicolons end rows. An exponent can't be beyond 5,000 either way.
