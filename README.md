# lifting
A Stet package that mixes the bands of integer samples by a matrix, in a way that can be undone bit for bit.

Give it a small matrix whose determinant is 1 or -1, or [ask it to scale a measured one](#measured-matrices). It factors that exactly into at most n + 1 *lifting steps*, each of which adds a rounded, fixed-point combination of the other bands to one band, followed by a reordering and changes of sign. It compares pivot orders for error and width, and returns a plan that transforms `i32` samples in place, in either direction.

Add it to your project with `stet add PATH_TO_THIS_FOLDER local/lifting`.

```stet
import local/lifting { Matrix, Plan, Range }

fn main() {
  matrix = Matrix.parse("0.6 -0.8; 0.8 0.6")
  plan = Plan.new(matrix, Range.unsigned(12))
  Console.print("{plan.width} bits, error at most {plan.error_bound.to_fixed(2)}")  // 32 bits, error at most 1.05

  var samples: List<i32> = [1000, 2000, 4095, 7]  // Two pixels of two bands
  plan.forward(edit samples)
  Console.print("{samples}")  // [-1000, 2000, 2451, 3281]

  saved = plan.to_json()  // Keep this with the samples.
  Plan.from_json(saved).inverse(edit samples)
  Console.print("{samples}")  // [1000, 2000, 4095, 7]
}
```

**Keep the plan, and not just the matrix.** Only the same steps restore the samples, and other options or a later version may choose other steps.

For a longer example, build the demo: `stet build demo/main.stet -o tmp/demo && tmp/demo`.

## Calls
| Call | What it does |
|-|-|
| `Matrix.parse(text)`, `Matrix.new(rows)` | Makes a matrix of exact fractions, such as `-0.299`, `2/3` or `1.5e-3`. Row i gives output band i. |
| `Range.unsigned(bits)`, `Range.signed(bits)`, `Range { low, high }` | Says which samples are permitted. |
| `Plan.new(matrix, range, goal, options)` | Makes a plan. The goal is `:least_error`, which is the default, or `:least_width`. |
| `compare_plans(matrix, range, options)` | Lists the plans that are worth choosing among, from the narrowest to the most accurate. |
| `Plan.from_measured(matrix, range, goal, options, kept_bands)`, `compare_measured_plans(matrix, range, options, kept_bands)` | The same two calls for a matrix with any determinant but 0. They scale the output bands that aren't kept. |
| `plan.forward(edit samples, layout)`, `plan.inverse(…)` | Transforms in place. The layout is `:interleaved` (RGBRGB), which is the default, or `:planar` (RRGGBB). If a pixel is refused, the failure names it and no sample has changed. |
| `plan.to_json()`, `Plan.from_json(text)` | Saves a plan, with its measured matrix, scales and no-data value, and reads it back. Damage that would give another plan is refused, except in the input range of a plan that was saved without a `range_checksum`. Such older plans still open, and saving one again adds it. |

| A plan's field | What it promises |
|-|-|
| `measured_matrix`, `scales`, `matrix` | The matrix that you gave, each output band's exact scale, and that matrix with each row times its scale. In an ordinary plan the scales are 1. |
| `error_bound` | No output is further than this from the exact product with `matrix`. Look at it or set `max_error`, since a badly scaled matrix or a low `max_width` can make it large. |
| `band_errors` | No band's output, divided by its scale, is further than its figure from the exact product with `measured_matrix`. These are in your own units, and the other fields describe the integer outputs. |
| `width` | The bits, with a sign, that hold every band, weight, product and sum, in both directions. |
| `band_width`, `output_ranges` | The bits that hold every band at every step, and the range of each output. |
| `steps`, `coefficients`, `outputs` | The fixed-point steps, their exact coefficients, and the final reordering. |
| `no_data` | The value that marks [a gap](#gaps), or none. |

`Options { max_width: 32 }` limits the width, which is otherwise up to 64, by using fewer fraction bits. `Options { max_orders: n }` limits the search. By default it estimates every pivot order for up to 5 bands. For more, it starts from greedy orders and swaps pivots while that helps, so it can miss the best one. [Limits](#limits) says how to try more.

Every request also searches with no limits, and keeps what meets yours. So if a plan that's listed with no limits meets your width and error limits, you aren't refused, and `:least_error` gets an error bound that's no larger.

If each output is its own band plus whole multiples of only earlier bands, or each of only later ones, the search always tries adding those multiples to one band at a time. So differences of bands are exact, and no wider than that, for any number of bands.

## Measured matrices
`Plan.new` needs a determinant of exactly 1 or -1, so it refuses most matrices whose entries were measured or rounded. If you accept a change in the scale of the output bands, ask for it:

```stet
import local/lifting { Matrix, Options, Plan, Range }

fn main() {
  measured = Matrix.parse("0.299 0.587 0.114; -0.168736 -0.331264 0.5; 0.5 -0.418688 -0.081312")
  options = Options { max_error: 1.5 }
  plan = Plan.from_measured(measured, Range.unsigned(8), :least_width, options, kept_bands: [0])
  Console.print("{plan.scales}")  // [1, 8229/4000, 976562500000/474693839607]

  var samples: List<i32> = [255, 128, 0]
  plan.forward(edit samples)
  for band, output in samples {
    value = F64(output) / plan.scales[band].to_float()
    Console.print("{value.to_fixed(1)}, give or take {plan.band_errors[band].to_fixed(2)}")
  }
}
```

Bands are counted from 0, and a kept one has a scale of exactly 1. The other k share the k-th root of 1 / |determinant|. If that's a fraction, they all get it exactly. Otherwise they get its nearest six significant digits, except the last, which gets whatever makes the determinant exact.

The refusals come in this order: `:no_such_band`, `:zero_determinant`, and `:unsuitable_determinant` if every band is kept.

You can also put the whole scale on one band yourself, though with many bands that's often too wide:

```stet
import local/lifting { Matrix, Plan, Range }

fn main() {
  rounded = Matrix.parse("0.707107 -0.707107; 0.707107 0.707107")
  matrix = rounded.with_row_divided(0, rounded.determinant().abs())
  Console.print(Plan.new(matrix, Range.unsigned(16)).error_bound.to_fixed(2))  // 1.07
}
```

Without `abs`, a negative determinant would flip that band's sign too. A determinant of 0 can't be mended, and dividing by it panics.

## An error limit
For either kind of plan, `Options { max_error: 0.5 }` offers only the plans whose `band_errors` are all at or under 0.5. A limit that's negative or not a number is never met.

If plans fit the width but none is within the limit, the refusal is `:too_inaccurate(least_limit)`, and asking again with that figure gives a plan. If none fits the width, it's `:too_wide`.

The goal `:least_width` spends the limit on fewer fraction bits, until a `max_width` of one bit less would be refused, and a comparison begins with that plan. `:least_error` still goes by `error_bound`, among the plans that are within the limit.

**To get the plan whose largest band error is least,** ask with a limit of 0, and then again with the refusal's figure. With a kept band, that figure is often half of the largest band error that you get with no limit. Here it's 0.67 in place of 1.00:

```stet
import local/lifting { Matrix, Options, Plan, Range }

fn plan_within(max_error: F64) -> Plan {
  measured = Matrix.parse("0.299 0.587 0.114; -0.168736 -0.331264 0.5; 0.5 -0.418688 -0.081312")
  Plan.from_measured(measured, Range.unsigned(8), :least_error, Options { max_error }, [0])
}

fn main() {
  plan = plan_within(0.0) catch :too_inaccurate(least_limit) { plan_within(least_limit) }
  Console.print(plan.band_errors.map(error => error.to_fixed(2)).join(" "))  // 0.67 0.49 0.56
}
```

The figure is the least among the plans that the search finds under `max_width`, and under lower limits for as long as their error stays under twice the least so far. For up to five bands, it tries each of those limits in turn. For more, it goes straight to one bit under the widest plan that it last found. A width limit that it didn't try can occasionally do better.

## Gaps
If your scanner writes a no-data value where there's nothing to scan, name it in the options of any call that makes or compares plans. It may be any `i32`, inside or outside the input range. A pixel with that value in every band is a *gap*, and both directions leave it as it is, in either layout.

```stet
import local/lifting { Matrix, Options, Plan, Range }

fn main() {
  matrix = Matrix.parse("0.6 -0.8; 0.8 0.6")
  plan = Plan.new(matrix, Range.unsigned(12), options: Options { no_data: -9999 })

  var samples: List<i32> = [1000, 2000, -9999, -9999, 4095, 7]
  plan.forward(edit samples)
  Console.print("{samples}")  // [-1000, 2000, -9999, -9999, 2451, 3281]

  Plan.from_json(plan.to_json()).inverse(edit samples)
  Console.print("{samples}")  // [1000, 2000, -9999, -9999, 4095, 7]
}
```

A pixel with the value in only some bands is mixed, restored or refused like any other. Gaps count in the number of a refused pixel. The plan's steps, widths, errors and output ranges are the same as with no no-data value, and describe the pixels that aren't gaps.

**A pixel that would be mixed into a gap is refused,** as `:becomes_a_gap(pixel)`, since the inverse couldn't tell it from a real one. With the matrix above, signed samples and a no-data value of 100, that's the pixel 140, -20. A plan has at most one such pixel. To be sure that it has none, choose a value that's outside at least one of its `output_ranges`. In the same way, `inverse` refuses a pixel that it would restore to a gap, as `:not_an_output(pixel)`.

## Limits
- A determinant has no tolerance. In the ordinary way, 1.00000031 is refused.
- One range covers all the bands, and samples are `i32` before and after.
- Products and sums count toward the width, so it's often far more than `band_width`.
- A matrix of integers needn't be transformed exactly. `7 5; 11 8` has an error bound of 4.
- Plans run out at about 50 bands of a dense matrix. A six-place cosine transform at 12 unsigned bits has an error bound of 15 at 40 bands, 79 at 48 and 574 at 56, and is refused as too wide at 64.
- For six or more bands the search is a quick one, and can miss the best order. Even at six, its plan can have 100 times the best order's error. To try every order of n bands, set `max_orders` to at least (n!)². That's `Options { max_orders: 518_400 }` for six bands, which takes about 0.2 s, and 25,401,600 for seven, which takes about 10 s. A lower figure only lets the quick search go on swapping for longer.
- Where the bands only just fit in an i32, the quick search can miss every order that fits. Under an error limit, it can miss a plan that it finds with another `max_width`.
- Saved plans are trusted. The checks catch accidents, but 5 KB of made-up JSON can take seconds to refuse, and longer text far longer.
- Plans that older versions saved still open, with no no-data value, and with scales of 1 if they had none. If one has no `range_checksum` and its range is damaged, `inverse` may refuse good samples, but it never gives wrong ones.

## Speed
These are for 48 million samples, in either direction, on four cores with AVX-512. Other processors give the same answers, more slowly. To time your machine, run `stet build programs/full_size.stet -o tmp/full_size && tmp/full_size`. `programs/batch.stet` times a whole batch of scans in the same way.

| Bands | Bits | Planning | Interleaved | Planar |
|-:|-:|-:|-:|-:|
| 3 | 16 | 0.2 ms | 6 ms | 5 ms |
| 5 | 16 | 4 ms | 13 ms | 5 ms |
| 8 | 16 | 1 ms | 7 ms | 6 ms |
| 16 | 16 | 5 ms | 15 ms | 15 ms |
| 16 | 24 | 8 ms | 23 ms | 22 ms |

Those matrices have six-place entries. Planning is exact, so it slows with long entries and many bands: 16 bands of full-precision floats take about 10 ms, and 24 take about 80 ms. If many of those 24 bands' entries are 0, or a hair from it, a plan or a refusal can take a second or so.

Entries that are hundreds of digits below 1 are kept exactly too, as where 24 bands overlap by exp(-(i-j)²/(2σ²)). A plan or a refusal then takes up to about 2 s, or 4 s with an error limit, and a saved plan can be over 10 MB. On four cores, expect an answer within 10 s, or 30 s with an error limit. `programs/overlap.stet` checks that.

An error limit takes many searches, so planning takes up to about 15 times as long, or 30 if bands are kept. For 24 bands of floats, that's about 0.3 s and 0.7 s. `programs/measured.stet` times it.

With a no-data value, a call takes up to about 1.6 times as long, and 1.1 times for 16 bands.

A call uses all the cores if it has at least 10,000 interleaved samples, or 20,000 planar ones in up to 16 bands. One call for a whole scan is two to four times as fast as one for each line of 2,000 pixels.

## What's proved, and what isn't
The claims are in lifting.stet and proved.stet, and src/scheme.stet and src/transform.stet define what a plan makes of a pixel. They hold for any number of bands, and for any one plan, whether it's new or was opened from JSON. Two things are outside all of them, and only tested:
- That a plan opens as the one that you saved. So getting your samples back after saving and opening rests on tests too.
- That calls finish promptly, and don't panic.

**Proved of `forward` and `inverse`,** through the vector code, in both layouts, on one core or several
- `forward` succeeds exactly when the samples are whole pixels, and each pixel is a gap or is *permitted*. A permitted pixel is in the input range, isn't a gap, and wouldn't be mixed into one.
- A permitted pixel comes out as the plan's steps, reordering and signs say, with nothing lost to overflow.
- The same plan's `inverse`, in the same layout, takes what `forward` made and gives back every sample. Gaps apart, it refuses any pixel that no permitted pixel transforms to.
- A gap comes out of either direction as it went in, and is never the pixel that's refused. No other pixel comes out as a gap.
- A call that refuses a pixel names the first such pixel. After any refusal, every sample is as it was.

A plan chooses its own arithmetic: 16-bit pieces, 32-bit or 64-bit sums, or floats. It only uses floats if its `width` is over 32. **For floats, those proofs suppose the laws in src/ieee.stet, which are only tested.** They say that a multiply-add, and rounding to a whole number, behave as IEEE 754 has them. That the plan's sums fit in a float's 53 bits is proved.

**Proved of a plan's promises,** for every permitted pixel
- `width` holds every band, weight, product and running sum of the steps, in both directions. `band_width` holds every band at every step, and each output is in its range in `output_ranges`. These are the steps' own values. The vector code may hold them in wider numbers, or in pieces.
- Each output is within the plan's error of the exact matrix product.
- Each output, divided by its band's scale, is within that band's error of the measured matrix's product.

Those errors are exact fractions. Rounding them up to the floats in `error_bound` and `band_errors` is only tested.

It's also proved that at most one pixel in the input range would become a gap, and none if the no-data value is outside one of `output_ranges`.

**Proved of planning**
- In the ordinary way, a matrix is refused for its determinant exactly when that isn't 1 or -1. No plan's `matrix` has such a determinant, even if it's read from JSON. The determinant is the one that expanding by cofactors gives, with each row's common scale taken out first.
- A measured matrix gets each of its three refusals exactly when it should, in their order.
- `Matrix.new` keeps its entries as they are. A new plan records the matrix, range and no-data value that it was given, unchanged. Its stated width is within `max_width`, and its stated band errors within `max_error`.
- If a plan that's listed with no limits, and the same `max_orders`, meets both of your limits, you aren't refused, and `:least_error` gets a plan whose exact error is no larger.
- Every plan's `matrix` is its measured matrix with each row times its scale. A new ordinary plan's scales are all 1, and so are those of kept bands.
- Fractions add, multiply, divide and compare exactly.

**Checked on every call**
- When a plan is made or read, its exact coefficients multiply out to its matrix. That check is only tested, against plain multiplication, and the proof of the error doesn't rely on it.
- A new plan's steps are its exact coefficients, rounded. With long entries they're first found from fewer digits, and a plan that failed this check would panic.
- The scales are positive, and take a measured matrix's determinant to 1 or -1. The proofs rest on those checks, which would panic for a new plan, and refuse a saved one.
- When a plan is made or read, the numbers for its 16-bit pieces or its floats are audited. Working them out isn't proved, but the audits are, and a plan that failed one would run in slower arithmetic.
- The determinant's divisions, and those that reduce a fraction, leave no remainder. The proofs rest on that check, which would panic.

**Only tested**
- That ordinary matrices get a plan, that the bounds aren't loose, and that the audits pass what they're given. The claims would allow any matrix to be refused as too wide, or for its error, unless a plan that's listed with no limits meets the request.
- That a goal gets the narrowest or the most accurate of the plans that were found.
- That a triangular matrix of whole numbers gets its exact, narrow plan.
- That a no-data value changes no steps, widths, errors or output ranges.
- That the bands share the right root, to the right digits, and that a scaled matrix gets the steps that it would in the ordinary way.
- That a refusal's figure is the least limit that gives a plan at the same `max_width`, that it covers the lower width limits for up to five bands, and that one bit less than the narrowest plan is refused.
- That the search finds the best orders, against all the orders of 2 and 3 bands. For a matrix of floats, that leaves out an order that's only good because it divides one rounding error by another.
- That the search, the factors, the rounded weights and the bounds are those of plain versions, which take one order at a time and work in fractions.
- Reading and printing matrices and fractions, dividing a row, keeping fractions in lowest terms, and converting them to and from floats.
- That a saved plan reads back the same, with its measured matrix, scales and no-data value, as the plain JSON coder would have it, and that a changed or lost byte is refused or changes nothing. The checksums catch accidents, and not someone who means to change a plan.
- The built code, against a plain version for 1 to 18 bands, with and without AVX-512 and gaps, and its round trip and error bound on 48 million samples. Scaled plans of up to 24 bands are run on 4.8 million.
