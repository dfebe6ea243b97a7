# Reviews

## 2027-01-09, at 65ddc33
One bug was found, and it's slow planning. No sample was lost or given a wrong value.

### Bug: a band-overlap matrix of 24 bands takes minutes to plan
**Input.** Bands that overlap by a Gaussian, written as ordinary floats. With a sigma of 0.2, the matrix is nearly the identity: a row goes 1, 3.7e-6, 1.9e-22, 1.4e-49 and so on, down to 0.

```stet
import lifting { Matrix, Options, Plan, Range }

fn main() {
  sigma = 0.2
  text = List.filled_by(24, i => List.filled_by(24, j => {
    "{(-F64((i - j) * (i - j)) / (2.0 * sigma * sigma)).exp()}"
  }).join(" ")).join("; ")
  options = Options { max_error: 2.0 }
  plan = Plan.from_measured(Matrix.parse(text), Range.unsigned(16), :least_error, options, [0])
  Console.print("{plan.width} {plan.error_bound}")
}
```

**Right answer.** A plan or a refusal in seconds. The README gives 1.5 s for 24 bands of floats with an error limit and a kept band. It gives "a second or so" for a plan or a refusal if many entries are a hair from 0, and even 30 times that is half a minute.

**What it did,** built by `stet build`, on four idle cores with AVX-512:

| Sigma | Request | Time | With entries under 1e-20 written as 0 |
|-|-|-:|-:|
| 0.2 | `max_error: 2.0`, band 0 kept, as above | **245 s** | 0.3 s |
| 0.2 | `max_width: 16` alone, refused as too wide | **46 s** | 0.06 s |
| 0.5 | `max_error: 2.0`, band 0 kept | **48 s** | 4.5 s |

With no options, those two matrices take 3 s and 0.7 s. At 16 bands, the first request takes about 13 s.

### For the owner to decide
The README or NOTES.md names each of these gaps, so they aren't counted as bugs.
1. **One real pixel can get a whole scan refused, even with -9999.** With `0.6 -0.8; 0.8 0.6`, signed 16-bit samples and a no-data value of -9999, the pixel -13999, 2000 is refused as `:becomes_a_gap`. Nothing warns of it when the plan is made. This is the open question in NOTES.md.
2. **A refusal's figure can be nearly twice what another width gives.** Take the measured matrix `0.021531 -0.999768; 0.999768 0.021531` at 8 unsigned bits, with band 0 kept. A limit of 0.6 is refused with a figure of 1.016, but with `max_width: 18` it gets a plan whose largest band error is 0.569. The figure needn't cover every width, but the README says only "a little better". NOTES.md reads as if this width were covered, since every width limit from 64 down to 22 gives 1.016. Only 2 of 2,353 random requests missed by over 10%.
3. **A plain difference of bands is refused at a width that it fits.** Take 8 bands at 16 unsigned bits, where output 0 is band 0, and output i is band i minus band i - 1. A `max_width` of 17 or 18 is refused, and the narrowest plan has 19 bits. Seven subtractions do it exactly in 17, and a plan written by hand with those steps opens with that width. The search first misses it at 7 bands.
4. **Damage to the samples can go unnoticed.** With the rotation at 12 unsigned bits, -1000, 2000 damaged to -1000, 2001 is restored as 1001, 2000, and not refused.
5. **An old plan with no `range_checksum` opens with a damaged range.** With 4095 cut to 409, `inverse` then refuses the good pixel -1000, 2000.

### What was tried, and held
All of it went through a built caller, and was checked against plain integers and exact fractions in Python.
- About 3,000 matrices of 1 to 17 bands and 12 kinds, with ranges from a single value to all of an i32: the band errors, the order of a comparison, saving and opening, and the rules for width limits, error limits and a refusal's figure.
- About 21,000 calls of `forward` and `inverse`, in both layouts, with and without AVX-512, on one core and several. They had gaps, stray samples, and no-data values at the ends of the range and of an i32, or equal to an output.
- About 300,000 damaged copies of four saved plans with no-data values, with every run of bytes cut out, short runs doubled, and bytes changed or added. Each was refused, or opened as the same plan.
- 300 requests with no no-data value, against the build from before gaps. The saved bytes were the same, old plans opened, and the old build refused plans with a value.
- Matrices with known exact plans of up to 24 bands, such as permutations, sums and differences, and 45 odd texts for `Matrix.parse`.

The speed of `forward` and `inverse` wasn't measured.

## 2027-01-09, a second review, at 93b7870
The code is the same as above, and this review looked where that one didn't. One more bug was found, in the choice of plan. No sample was lost, and nothing panicked.

### Bug: a width limit that the best plan meets gets a far worse plan, or a refusal
**Input.** The measured matrix `1 4e-6 0; 7e-10 1 0; 3e-8 0 1`, which is three bands with faint crosstalk, at 12 unsigned bits. With no limits, the comparison lists one plan, of 19 bits, with an error bound of 0.5008. Ask for `:least_error` with `max_width: 19`.

**Right answer.** That plan, or one as accurate. It fits the limit, and the README says that every pivot order is estimated for up to 5 bands, and that it's for six or more that the search can miss the best. The README also warns that a low `max_width` can raise the error, but this limit takes no bits from that plan.

**What it did.** The exact product for the pixel 4095, 4095, 4095 is within 0.02 of the pixel itself.

| Options | Width | Error bound | That pixel becomes |
|-|-:|-:|-|
| none | 19 | 0.5008 | 4095, 4095, 4095 |
| `max_width: 19` | 19 | **64.95** | **4031**, 4095, 4095 |
| `max_width: 20` | 20 | **32.99** | **4127**, 4095, 4095 |
| `max_width: 20, max_error: 1.5` | | **refused,** with a figure of 32.99 | |

The stated bounds are true, but nothing says that a better plan fits. It also happens at the usual limit of 32 bits, with 9 to spare. This prints a plan of 23 bits with an error bound of 0.507, and is then refused with a figure of 3.04:

```stet
import lifting { Matrix, Options, Plan, Range }

fn main() {
  matrix = Matrix.parse("1 -6.1e-7 0; -6.4e-8 1 1.2e-11; 0 0 1")
  free = Plan.from_measured(matrix, Range.unsigned(16))
  Console.print("{free.width} {free.error_bound}")
  options = Options { max_width: 32, max_error: 1.5 }
  limited = Plan.from_measured(matrix, Range.unsigned(16), :least_error, options)
  Console.print("{limited.width} {limited.error_bound}")
}
```

With `max_width: 32` alone, its error bound is 3.04. The ordinary way is refused too, once row 0 is divided by the determinant. The README's "under an error limit, it can miss a plan" might be read to cover the refusals, but not the worse plans, which need no error limit.

It's rare. It showed in about 1 in 1,000 matrices of 2 to 4 bands that are near the identity, with entries of very different sizes. Those include Gaussian overlaps, such as `1 3.1e-7 3.3e-34; 3.1e-7 1 3.4e-11; 3.3e-34 3.4e-11 1` at 16 unsigned bits, whose listed plan of 27 bits has a bound of 1.002, while `max_width: 27` gives 65.02.

### For the owner to decide
The README or NOTES.md names the rule behind each of these, so they aren't counted as bugs. They're numbered on from the five above.

6. **The quick search can miss by 100 times, at only six bands.** Take `1 0 -1/2 -1/2 2 11/12; 0 1 100 100 1 -50; 0 0 1 1 0 -1/2; 0 0 0 1 0 -1/2; 0 1 0 0 2 1/3; 0 0 0 0 0 1` at 12 unsigned bits. Its error bound is 50, and `max_error: 1` is refused with a figure of 42.99. With `max_orders: 518_400`, which is all the orders, it's 0.5, and takes 0.3 s.
7. **The "most accurate" plan can state 20 times the error of a narrower one.** `1 0.0001; 0 1` at 8 unsigned bits lists plans of 14 and 22 bits, both with a bound of 0.506. With `max_width: 10`, it gets one of 9 bits with a bound of 0.0255, which the comparison doesn't list. The samples' real errors are the same.
8. **Plans run out at about 50 bands, and the README doesn't say how small "small" is.** A six-place cosine transform at 12 unsigned bits has an error bound of 15 at 40 bands, 79 at 48 and 575 at 56. At 64 bands it's refused as too wide, even for 8-bit samples.

### What was tried, and held
All of it went through programs that added the package with `stet add`.
- About 7,000 plans saved by four earlier versions, back to the first ticket's, and rewritten with other spacing, key order and line ends. Each opened with the same width and bound, gave the same outputs, and restored what the old build had made.
- The speed of `forward` and `inverse` on 48 million samples, for 1 to 24 bands of 8 to 24 bits, in both layouts, with and without gaps. It's in line with the README. Planar scans of over 16 bands took up to four times as long as interleaved ones.
- 2,000 jobs that shared one plan across the cores, a third of them with a stray sample.
- About 80,000 block matrices and rotations with float noise, of up to 16 bands, and cosine, sine, Haar, Hadamard and banded matrices of up to 32. All got plans with fair bounds.
- About 37,000 requests, each made again with its input bands shuffled. For up to 5 bands, that never changed a refusal, or changed a bound by much.
- About 800,000 small matrices, asked again at the widths of their listed plans. None was refused as too wide.
- Saving and opening plans of up to 64 bands and 105 MB, `max_orders` from 0 up, the README's five programs, and 60,000 floats through `Fraction`, with subnormals and ties, against Python.
