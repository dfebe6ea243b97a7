# lifting
This Stet package mixes the spectral bands of a scan by a matrix, in a way that can be undone bit for bit.

You might mix bands to correct for a scanner's crosstalk, or to separate brightness from color. If you multiply each pixel by the matrix and round the result, you usually can't get the original back, so you have to store both. This package turns your matrix into a *plan*, which mixes integer samples in place and can later restore them exactly. You only need to keep the mixed scan and its plan.

A plan is a short list of *lifting steps*. Each adds a rounded combination of the other bands to one band, so subtracting the same amount undoes it. The price is a small error in the mixed samples, and the plan tells you how large that can be.

## Mixing a scan and restoring it
Add the package to your project with `stet add PATH_TO_THIS_FOLDER local/lifting`, and run this program.

```stet
import local/lifting { Matrix, Plan, Range }

fn main() {
  // Row i says how much of each input band goes into output band i.
  measured = Matrix.parse("0.299 0.587 0.114; -0.168736 -0.331264 0.5; 0.5 -0.418688 -0.081312")
  plan = Plan.from_measured(measured, Range.unsigned(8), kept_bands: [0])

  var samples: List<i32> = [255, 128, 0, 10, 20, 30]  // These are two pixels of three bands.
  plan.forward(edit samples)
  saved = plan.to_json()  // Store this text with the mixed samples.
  Console.print("mixed: {samples}")

  // Dividing an output by its band's scale gives it in your own units.
  value = F64(samples[1]) / plan.scales[1].to_float()
  Console.print("band 1: {value.to_fixed(1)}, give or take {plan.band_errors[1].to_fixed(2)}")

  Plan.from_json(saved).inverse(edit samples)
  Console.print("restored: {samples}")
}
```

It prints:

```text
mixed: [151, -175, 152, 18, 14, -12]
band 1: -85.1, give or take 0.49
restored: [255, 128, 0, 10, 20, 30]
```

**Keep the plan, and not just the matrix.** Only the same steps restore the samples, and other options or a later version may choose other steps. A plan that any version saved still opens.

Lifting steps need a determinant of exactly 1 or -1, which a measured matrix seldom has. So `Plan.from_measured` multiplies each output band by an exact scale, except for the `kept_bands`, which are counted from 0. If you want no scales, call `Plan.new`, which refuses any other determinant, even 1.00000031. You can also put the whole scale on one band yourself, with `matrix.with_row_divided(0, matrix.determinant().abs())`.

A matrix's entries are exact, and can be written as `-0.299`, `2/3` or `1.5e-3`. Samples are `i32` before and after, and one input range covers all the bands, such as `Range.signed(16)` or `Range { low, high }`. Samples are interleaved (RGBRGB) unless you pass `:planar` (RRGGBB) to `forward` and `inverse`. If a call refuses a pixel, it names that pixel and changes no sample.

## What a plan promises
| Field | Meaning |
|-|-|
| `band_errors` | No band's output, divided by its scale, is further than its figure from the exact product with your matrix. |
| `error_bound` | No output is further than this from the exact product with `plan.matrix`, which is your matrix with each row times its scale. |
| `width` | This many bits, with a sign, hold every band, weight, product and sum, in both directions. |
| `band_width`, `output_ranges` | The first holds every band at every step, and the second gives the range of each output. |

Look at the errors before you use a plan. They can be large if the matrix is badly scaled, and even the whole numbers `7 5; 11 8` have an error bound of 4.

## Choosing a plan
The third argument of either call is the goal, which is `:least_error` by default, or `:least_width`. `compare_measured_plans` and `compare_plans` list the plans that are worth choosing among, from the narrowest to the most accurate. All four take `Options`.

**`max_width` is your width limit,** which is 64 bits by default. A lower one leaves fewer fraction bits, and so can raise the error. If no plan fits, the refusal is `:too_wide`.

**`max_error` is your error limit,** which each of the `band_errors` has to meet. The goal `:least_width` then gives up fraction bits until one bit less would be refused. If plans fit the width but none meets this limit, the refusal is `:too_inaccurate(least_limit)`, and asking again with that figure gives a plan. So to get the least band error, ask with a limit of 0, and then with the figure.

The figure is the least among the plans that the search finds under your width limit, and under lower ones for as long as their error stays under twice the least so far. For up to five bands, it tries each of those in turn. For more, it goes straight to one bit under the widest plan that it last found, listed or not, so a width that it skipped can occasionally do better.

**`no_data` is the value that your scanner writes where there's nothing to scan.** It may be any `i32`. A pixel with that value in every band is a *gap*, and both directions leave it as it is. A pixel that would be mixed into a gap is refused as `:becomes_a_gap`, since the inverse couldn't tell it from a real one. To rule that out, choose a value that's outside at least one of the plan's `output_ranges`.

## Where plans run out
Plans run out at about 50 bands of a dense matrix. A six-place cosine transform at 12 unsigned bits has an error bound of 15 at 40 bands, 79 at 48 and 574 at 56, and is refused as too wide at 64.

The steps can take the bands in many orders, and for up to five bands the search tries them all. For six or more it's a quick one, and can miss the best. Even at six, its plan can have 100 times the best order's error. Where the bands only just fit in an `i32`, it can miss every order that fits, and under an error limit it can miss a plan that it finds with another width limit.

To try every order of n bands, set `max_orders` to at least (n!)². That's `Options { max_orders: 518_400 }` for six bands, which takes about 0.2 s, and 25,401,600 for seven, which takes about 10 s. A lower figure only lets the quick search go on for longer.

One order is always tried. If each output is its own band plus whole multiples of only earlier bands, or each of only later ones, the obvious plan adds those to one band at a time. If that fits your width limit, an exact plan that's no wider is offered, for any number of bands.

## Speed
On four cores with AVX-512, either direction takes 5 to 25 ms for 48 million samples in up to 16 bands, or up to 1.6 times that with a no-data value. Other processors give the same answers, more slowly. One call for a whole scan is two to four times as fast as one for each line.

Planning takes about 10 ms or less for up to 16 bands, and about 80 ms for 24, or a second or so if many of their entries are 0 or nearly so. An error limit can multiply that by 15, or by 30 if bands are kept. Entries that are hundreds of digits below 1 are kept exactly, so they're slower, and their saved plan can be over 10 MB. For 24 such bands, expect an answer within 10 s, or 30 s with an error limit.

## What's proved, and what's only tested
A pixel is *permitted* if it's in the input range, isn't a gap, and wouldn't be mixed into one. The claims are in lifting.stet and proved.stet. They hold for any number of bands, in both layouts, on one core or several, and for any one plan, whether it's new or was opened.

**This is proved.**
- `forward` succeeds exactly when the samples are whole pixels, and each is a gap or is permitted. A permitted pixel comes out as the plan's steps say, with nothing lost to overflow.
- The same plan's `inverse` gives back every sample. Gaps apart, it refuses any pixel that no permitted pixel transforms to. Subtracting the steps in reverse order also restores a pixel, should you write an inverse of your own.
- A gap comes out as it went in, and no other pixel comes out as one. At most one pixel in the input range would become a gap, and none if the no-data value is outside one of the output ranges.
- A call that refuses a pixel names the first such pixel, and any refusal leaves every sample as it was.
- The steps' values stay within a plan's widths and output ranges, and each output is within its errors, as exact fractions, for every permitted pixel.
- A matrix is refused for its determinant or its kept bands exactly when it should be. Every plan's matrix has a determinant of 1 or -1, and is the measured one with each row times its scale.
- A new plan has the matrix, range and no-data value that you gave, and meets your limits. The scales of `Plan.new`, and of kept bands, are 1.
- If a plan that's listed with no limits and the same `max_orders` meets both of your limits, you aren't refused, and `:least_error` gets a plan whose exact error is no larger.

A plan that's over 32 bits wide may do its sums in floats. The proofs about `forward` and `inverse` then suppose the laws of IEEE 754 in src/ieee.stet, which are only tested.

**This is checked whenever a plan is made or opened.** Its exact coefficients have to multiply out to its matrix and round to its steps, and its scales have to be positive and make the determinant 1 or -1. Exact divisions have to leave no remainder. A new plan that failed would panic, and a saved one is refused. The check that they multiply out is itself only tested, and the proof of the errors doesn't rely on it.

**This is only tested.**
- A plan opens as the one that you saved, and a changed or lost byte is refused or changes nothing. So restoring samples with a saved plan rests on tests too.
- Calls finish promptly, and don't panic.
- Ordinary matrices get a plan, and its bounds aren't loose. Apart from the rule on listed plans above, the claims would allow any matrix to be refused as too wide or too inaccurate.
- The search finds good orders, a goal gets the right one of them, and a refusal's figure and the obvious plan are as described above. The search is compared with a plain version, and with every order of two and three bands.
- The bands share the scale evenly, and a no-data value changes no steps, widths, errors or output ranges.
- Matrices and fractions are read, printed and converted correctly, and the exact errors are rounded up to the floats in `error_bound` and `band_errors`.
- The built vector code agrees with a plain version for 1 to 18 bands, with and without AVX-512, and restores scans of 48 million samples.

## Working on the package
NOTES.md has the rules that must always hold, and the finer ones that this page leaves out. `stet prove` proves the claims, and `stet test --scripts` runs the tests.

| Where | What it's for |
|-|-|
| `NAME.tests`, beside `NAME.stet` | These test one module. The other .tests files in src/ hold helpers and plain versions. |
| `test/*.tests` | These test the public calls, as a user would make them. |
| `test/NAME.sh` | Each builds and runs `programs/NAME.stet`, which checks what only built code shows. `vector_code` checks the vector code, `full_size` the largest scans, `measured` scaled plans of up to 24 bands, and `overlap` the planning times for tiny entries. The last three print their times. |
| `slow/overlap_sweep.sh` | This runs `programs/overlap.stet` on many more matrices. It can take minutes, so run it by hand. |
| `programs/batch.stet` | This times a whole batch of scans, and prints a checksum to compare builds by. No script runs it. |
| `demo/` | This is a longer example. Run it with `stet build demo/main.stet -o tmp/demo && tmp/demo`. |
