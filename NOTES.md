# Notes

## Open questions
None.

## Rules that must always hold
1. I get my original samples back, bit for bit, from a scaled plan too, and from a plan that I saved with any version.
2. No value along the way needs more bits than the plan says.
3. Each transformed sample is within the plan's error bound of the product with the plan's matrix. Divided by its band's scale, it's within that band's stated error of what my measured matrix gives.
4. The steps, before rounding, multiply out to exactly the plan's matrix. That's mine with each row multiplied by its band's scale, which is exact and positive, and its determinant is exactly 1 or -1. No entry is dropped or rounded, however small.
5. Nothing is scaled unless I ask, and never a band that I keep. The ordinary way refuses any determinant but 1 or -1.
6. A call that refuses my samples leaves all of them as they were.
7. Damage never turns a saved plan into another plan, gives it another measured matrix or other scales, or changes or drops its no-data value.
8. No plan is offered with a stated band error over my error limit. Asking again with the figure in that refusal gives a plan.
9. A gap, which is a pixel with the plan's no-data value in every band, comes out of either direction exactly as it went in. No other pixel comes out as a gap.
10. I'm not refused if both of my limits are met by a plan that's listed with no limits, or with only my width limit. If it's listed with no limits, least error gives an error bound no larger than that plan's.

Rules 1 to 3 are about permitted pixels, as README.md defines them, and what a plan makes of them. Anything else but a gap is refused. Rule 7 can't cover the input range of a plan that was saved without a checksum of it. Rule 10 compares requests with the same `max_orders`.

## Other rules
- A step rounds to the nearest integer, and a tie goes up.
- A step uses the fewest fraction bits, up to 31, that keep its rounded weights from moving its sum by more than about 1/64. It uses fewer if the width limit or an i32 weight can't hold that many, or if that meets an error limit more narrowly or more closely.
- A matrix with a good determinant is refused as too wide if no order that was tried keeps its bands in an i32 and its sums within `max_width`.
- An error limit that's negative or not a number is never met. Under an error limit, least error still goes by `error_bound`, and a comparison begins with the plan that least width gets.
- The k bands that aren't kept share the k-th root of 1 / |determinant|. If that's a fraction, they all get it exactly. Otherwise they get its nearest six significant digits, except the last, which gets whatever makes the determinant exact.
- A measured matrix is refused first for a kept band that doesn't exist, then for a determinant of 0, and then for an unsuitable one if every band is kept. Of several bands that don't exist, the refusal names the first that I listed. A negative band doesn't exist.
- A band error is rounded up to a float. So one that's too small for any float is stated as the least above 0, and one that's too large as infinity, which only a limit of infinity meets.
- A plan whose scales are all 1 is saved as an ordinary plan, whichever way it was made. A plan that was saved without scales or a no-data value opens with scales of 1, or with no such value.
- Earlier versions open a scaled plan as an ordinary plan of its scaled matrix, which restores the same samples. They refuse a plan that has a no-data value, since they'd take its gaps for rock.
- If an old plan has no `range_checksum` and its range is damaged, the inverse may refuse good samples, but it never gives wrong ones. Saving it again adds the checksum.
- Saved plans are trusted. The checksums catch accidents, and not someone who means to change a plan. 5 KB of made-up JSON can take seconds to refuse, and longer text far longer.
- A pixel with the no-data value in only some bands is mixed, restored or refused like any other. Gaps count in the number of a refused pixel.
- The inverse can't notice damage that turns one possible output into another.
- The width is two's complement, so unsigned 8-bit samples need 9 bits.
- Dividing a matrix's row by 0 panics.
- In a matrix's text, commas or spaces separate entries, and newlines or semicolons end rows. An exponent can't be beyond 5,000 either way.
