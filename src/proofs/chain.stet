part of chain

// Whether the pixels before `at` are finished, and the group that starts there has had some links.
spec fn Chain.has_reached(self, at: Int, links: Int, before: [Row], rows: [Row]) -> Bool {
  opaque

  @has_room_for(before.size)
    and rows.size == before.size
    and 0 <= links <= rows.size + 1
    and every pixel in 0..block_pixels {
      done = if pixel < at { rows.size + 1 } else if pixel < at + group { links } else { 0 }
      column(rows, pixel) == @after_links(column(before, pixel), done)
    }
}

spec fn Chain.can_work(self, rows: [Row], at: Int, link: Int) -> Bool {
  @has_room_for(rows.size) and 0 <= at <= block_pixels - group and 0 <= link <= rows.size
}

// Whether one row of pairs is ready for a link.
spec fn Chain.has_pair(self, rows: [Row], at: Int, link: Size, pairs: Group, row: Int) -> Bool {
  opaque

  @can_work(rows, at, link)
    and 0 <= row < rows.size
    and (not is_read(rows.size, @form.limbs_before, @form.limbs_after, link, row)
      or every k in 0..group { pairs[k] == @pair(column(rows, at + k), link, row) })
}

spec fn Chain.has_pairs(self, rows: [Row], at: Int, link: Size, pairs: [Group]) -> Bool {
  opaque

  pairs.size == rows.size
    and every row in 0..rows.size { @has_pair(rows, at, link, pairs[row], row) }
}

spec fn Chain.has_sums(
  self,
  rows: [Row],
  at: Int,
  link: Int,
  count: Int,
  upper: Group,
  lower: Group,
) -> Bool {
  opaque

  @can_work(rows, at, link) and 0 <= count <= rows.size and every k in 0..group {
    sums = @sums(column(rows, at + k), link, count)
    upper[k] == i32.wrap(sums.upper) and lower[k] == sums.lower
  }
}

proof fn nothing_is_reached(chain: Chain, count: Count, rows: [Row]) {
  require chain.has_room_for(rows.size)
  claim chain.has_reached(0, 0, rows, rows), count > 0 or chain.has_run(count, rows, rows)
}

proof fn row_is_loaded(chain: Chain, rows: [Row], at: Int, row: Int, pairs: Group) {
  spec flips = if chain.form is :short { i32(0) } else { chain.flips }

  require chain.can_work(rows, at, 0), 0 <= row < rows.size - 1
  require every k in 0..group {
    if chain.form.limbs_before == 2 {
      pairs[k] == split_pair(rows[row][at + k], chain.splits[row])
    } else if row % 2 == 1 {
      pairs[k] == joined_pair(rows[row - 1][at + k], rows[row][at + k]) ^ flips
    } else {
      row != rows.size - 2 or pairs[k] == rows[row][at + k] ^ flips
    }
  }

  claim chain.has_pair(rows, at, 0, pairs, row)
}

proof fn rows_are_loaded(chain: Chain, rows: [Row], at: Int, pairs: [Group]) {
  require chain.can_work(rows, at, 0), pairs.size == rows.size
  require every row in 0..rows.size - 1 { chain.has_pair(rows, at, 0, pairs[row], row) }
  claim chain.has_pairs(rows, at, 0, pairs)
}

proof fn sums_are_started(
  chain: Chain,
  rows: [Row],
  at: Int,
  link: Int,
  upper: Group,
  lower: Group,
) {
  require chain.can_work(rows, at, link)
  require every k in 0..group {
    upper[k] == chain.links[link].upper_start and lower[k] == chain.links[link].lower_start
  }

  claim chain.has_sums(rows, at, link, 0, upper, lower)
}

proof fn row_is_skipped(
  chain: Chain,
  rows: [Row],
  at: Int,
  link: Size,
  later: Int,
  upper: Group,
  lower: Group,
) {
  require chain.can_work(rows, at, link), 0 <= later < rows.size
  require chain.has_sums(rows, at, link, later, upper, lower)
  require not is_read(
    rows.size,
    chain.form.limbs_before,
    chain.form.limbs_after,
    link,
    (link + later) % rows.size,
  )
  claim chain.has_sums(rows, at, link, later + 1, upper, lower)
}

proof fn row_is_added(
  chain: Chain,
  rows: [Row],
  at: Int,
  link: Size,
  later: Int,
  pairs: [Group],
  upper_before: Group,
  lower_before: Group,
  upper: Group,
  lower: Group,
) {
  spec row = (link + later) % rows.size
  spec has_extras = is_long(rows.size, chain.form.limbs_before, chain.form.limbs_after)
  spec weight = chain.weights[link * rows.size + later]

  require chain.can_work(rows, at, link), 0 <= later < rows.size, pairs.size == rows.size
  require chain.has_pairs(rows, at, link, pairs)
  require chain.has_sums(rows, at, link, later, upper_before, lower_before)
  require is_read(rows.size, chain.form.limbs_before, chain.form.limbs_after, link, row)
  require every k in 0..group {
    sums = Sums { upper: upper_before[k], lower: lower_before[k] }.plus(
      pairs[row][k],
      weight,
      chain.links[link].cut,
      has_extras,
    )
    upper[k] == i32.wrap(sums.upper) and lower[k] == sums.lower
  }

  claim chain.has_sums(rows, at, link, later + 1, upper, lower)
}

proof fn link_is_done(
  chain: Chain,
  at: Int,
  link: Int,
  start: [Row],
  before: [Row],
  rows: [Row],
  upper: Group,
  lower: Group,
) {
  spec target = target_of(link, rows.size)
  spec how = chain.links[link]

  require chain.can_work(before, at, link), rows.size == before.size
  require chain.has_reached(at, link, start, before)
  require chain.has_sums(before, at, link, rows.size, upper, lower)
  require every row in 0..rows.size { row == target or rows[row] == before[row] }
  require every pixel in 0..block_pixels {
    at <= pixel < at + group or rows[target][pixel] == before[target][pixel]
  }

  require every k in 0..group {
    amount = (upper[k] +% (lower[k] >> how.cut)) >> how.shift
    rows[target][at + k] == i32.wrap(amount + signed(before[target][at + k], how.is_negated))
  }

  claim chain.has_reached(at, link + 1, start, rows)

  prove every pixel in at..at + group {
    column(rows, pixel) == chain.linked(column(before, pixel), link)
  }
}

proof fn group_is_done(chain: Chain, at: Int, count: Count, start: [Row], rows: [Row]) {
  require chain.has_reached(at, rows.size + 1, start, rows)
  claim chain.has_reached(at + group, 0, start, rows)
  claim at + group < count or chain.has_run(count, start, rows)
}

proof fn pairs_are_kept(
  chain: Chain,
  at: Int,
  link: Size,
  before: [Row],
  rows: [Row],
  earlier: [Group],
  pairs: [Group],
) {
  spec target = target_of(link, rows.size)
  spec flips = if chain.form is :short { i32(0) } else { chain.flips }

  require chain.has_room_for(rows.size), link < rows.size, 0 <= at <= block_pixels - group
  require before.size == rows.size, earlier.size == rows.size, pairs.size == rows.size
  require chain.has_pairs(before, at, link, earlier)
  require every row in 0..rows.size {
    row == target or (rows[row] == before[row] and pairs[row] == earlier[row])
  }

  require every k in 0..group {
    pairs[target][k]
      == if link == 0 or chain.form.limbs_after == 2 {
        split_pair(rows[target][at + k], chain.splits[target])
      } else if target % 2 == 1 {
        joined_pair(earlier[target - 1][k], rows[target][at + k]) ^ (flips & -65_536)
      } else {
        rows[target][at + k] ^ flips
      }
  }

  claim chain.has_pairs(rows, at, link + 1, pairs)

  prove every row in 0..rows.size { chain.has_pair(rows, at, link + 1, pairs[row], row) } by {
    if is_read(rows.size, chain.form.limbs_before, chain.form.limbs_after, link + 1, row) {
      source = if row == target { max(row - 1, 0) } else { row }
      prove chain.has_pair(before, at, link, earlier[source], source)
      prove every k in 0..group {
        pairs[row][k] == chain.pair(column(rows, at + k), link + 1, row)
      } by {
        if row != target {} else if link > 0 and chain.form.limbs_after == 1 and row % 2 == 1 {
          flips_are_shared(rows[row - 1][at + k], rows[row][at + k], flips)
        }
      }
    }
  }
}

proof fn flips_are_shared(low: i32, high: i32, flips: i32) {
  claim joined_pair(low ^ flips, high) ^ (flips & -65_536) == joined_pair(low, high) ^ flips
}
