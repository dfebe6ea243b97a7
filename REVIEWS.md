# Reviews

## 2027-01-09, at 65ddc33
One bug was found, and it's slow planning. No sample was lost or given a wrong value.

### Bug: a band-overlap matrix of 24 bands takes minutes to plan
**Input.** Bands that overlap by a Gaussian, written as ordinary floats. With a sigma of 0.2, the matrix is nearly the identity: a row goes 1, 3.7e-6, 1.9e-22, 1.4e-49 and so on, down to 0.

```stet
import lifting { Matrix, Options, Plan, Range }

fn main() {
  sigma = 0.2
  text = List.filled_by(24, i => List.filled_by(24, j => {
    "{(-F64((i - j) * (i - j)) / (2.0 * sigma * sigma)).exp()}"
  }).join(" ")).join("; ")
  options = Options { max_error: 2.0 }
  plan = Plan.from_measured(Matrix.parse(text), Range.unsigned(16), :least_error, options, [0])
  Console.print("{plan.width} {plan.error_bound}")
}
```

**Right answer.** A plan or a refusal in seconds. The README gives 1.5 s for 24 bands of floats with an error limit and a kept band. It gives "a second or so" for a plan or a refusal if many entries are a hair from 0, and even 30 times that is half a minute.

**What it did,** built by `stet build`, on four idle cores with AVX-512:

| Sigma | Request | Time | With entries under 1e-20 written as 0 |
|-|-|-:|-:|
| 0.2 | `max_error: 2.0`, band 0 kept, as above | **245 s** | 0.3 s |
| 0.2 | `max_width: 16` alone, refused as too wide | **46 s** | 0.06 s |
| 0.5 | `max_error: 2.0`, band 0 kept | **48 s** | 4.5 s |

With no options, those two matrices take 3 s and 0.7 s. At 16 bands, the first request takes about 13 s.

### For the owner to decide
The README or NOTES.md names each of these gaps, so they aren't counted as bugs.
1. **One real pixel can get a whole scan refused, even with -9999.** With `0.6 -0.8; 0.8 0.6`, signed 16-bit samples and a no-data value of -9999, the pixel -13999, 2000 is refused as `:becomes_a_gap`. Nothing warns of it when the plan is made. This is the open question in NOTES.md.
2. **A refusal's figure can be nearly twice what another width gives.** Take the measured matrix `0.021531 -0.999768; 0.999768 0.021531` at 8 unsigned bits, with band 0 kept. A limit of 0.6 is refused with a figure of 1.016, but with `max_width: 18` it gets a plan whose largest band error is 0.569. The figure needn't cover every width, but the README says only "a little better". NOTES.md reads as if this width were covered, since every width limit from 64 down to 22 gives 1.016. Only 2 of 2,353 random requests missed by over 10%.
3. **A plain difference of bands is refused at a width that it fits.** Take 8 bands at 16 unsigned bits, where output 0 is band 0, and output i is band i minus band i - 1. A `max_width` of 17 or 18 is refused, and the narrowest plan has 19 bits. Seven subtractions do it exactly in 17, and a plan written by hand with those steps opens with that width. The search first misses it at 7 bands.
4. **Damage to the samples can go unnoticed.** With the rotation at 12 unsigned bits, -1000, 2000 damaged to -1000, 2001 is restored as 1001, 2000, and not refused.
5. **An old plan with no `range_checksum` opens with a damaged range.** With 4095 cut to 409, `inverse` then refuses the good pixel -1000, 2000.

### What was tried, and held
All of it went through a built caller, and was checked against plain integers and exact fractions in Python.
- About 3,000 matrices of 1 to 17 bands and 12 kinds, with ranges from a single value to all of an i32: the band errors, the order of a comparison, saving and opening, and the rules for width limits, error limits and a refusal's figure.
- About 21,000 calls of `forward` and `inverse`, in both layouts, with and without AVX-512, on one core and several. They had gaps, stray samples, and no-data values at the ends of the range and of an i32, or equal to an output.
- About 300,000 damaged copies of four saved plans with no-data values, with every run of bytes cut out, short runs doubled, and bytes changed or added. Each was refused, or opened as the same plan.
- 300 requests with no no-data value, against the build from before gaps. The saved bytes were the same, old plans opened, and the old build refused plans with a value.
- Matrices with known exact plans of up to 24 bands, such as permutations, sums and differences, and 45 odd texts for `Matrix.parse`.

The speed of `forward` and `inverse` wasn't measured.
