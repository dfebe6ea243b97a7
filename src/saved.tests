import ./helpers { Bands }
import ./matrices { Kind, matrix_of, measured_matrix }
import ./scaling { shared_scales }
import ./survey { best_drafts }

fn saved_text(kind: Kind, bands: Size, seed: u64) -> Text? {
  measured = each(matrix_of(kind, bands, seed), measured_matrix(kind, bands, seed))
  scaling = Scaling.new(measured, shared_scales(bands, measured.determinant(), []))
  drafts = best_drafts(scaling.matrix, Range.unsigned(8), 64, 20)
  found = try drafts.first()
  coefficients = found.checked_factors().shears.map(shear => shear.coefficients)
  encode(Contents {
    measured_matrix: measured,
    scales: scaling.scales,
    matrix: scaling.matrix,
    input_range: Range.unsigned(8),
    no_data: if seed % 2 == 0 { none } else { i32.wrap(seed >> 1) },
    steps: found.steps(),
    coefficients,
    outputs: found.bounds.scheme.outputs,
  })
}

test "a plan is written and read just as the plain coder would" (
  kind: Kind,
  bands: Bands<1, 5>,
  seed: u64,
) {
  text = saved_text(kind, bands, seed) else return
  plain = json.decode<SavedPlan>(text)
  expect decode_quickly(text) == plain and json.encode(plain) == text
}

test "damaged text is read or refused just as the plain decoder would" (seed: u64, at: u16) {
  var text = (saved_text(:short_entries, 2, seed) else return).into_bytes()
  for byte in `07-/.e",] x`.bytes {
    text[Int(at) % text.size] = byte
    plain = json.decode<SavedPlan>(text) catch expected {
      _ = decode(text) catch found {
        expect "{found}" == "{expected}"
        continue
      }

      panic("it should have been refused")
    }

    expect decode(text) == plain
  }
}
