// Tells whether two passes began with the same rows, without keeping those rows.
import sha256 { Sha256 }
import ./export_format { Row }

// A hash of all the rows that come before some place in a pass.
pub type Fingerprint = [u8; 32]

// SHA-256 is only specified up to about this size, which is an exabyte.
const max_hashed_bytes = 1 << 60

pub type RowHash {
  hash: Sha256,
  // All that have been added, in order.
  pub readonly rows: ProofOnly<List<Row>> = proof_only([]),
}
  claim if encoding(@rows).size < max_hashed_bytes { @hash.has_input(encoding(@rows)) }

pub fn RowHash.new() -> RowHash {
  claim result.rows.is_empty()

  RowHash { hash: Sha256.new() }
}

// Returns the hash of its rows and then these.
pub fn RowHash.after(self, rows: [Row]) -> RowHash {
  claim result.rows == @rows + rows

  var hash = @hash
  hash.add(encode(rows))

  RowHash { hash, rows: proof_only(@rows + rows) }
}

pub fn RowHash.fingerprint(self) -> Fingerprint {
  claim covers(result, @rows)

  // Hashing the rows a piece at a time gives the SHA-256 of them all.
  prove if encoding(@rows).size < max_hashed_bytes {
    @hash.digest_spec() == sha256.sha256_of(encoding(@rows))
  }

  @hash.digest()
}

// It's the SHA-256 of these rows, and of nothing else.
pub spec fn covers(fingerprint: Fingerprint, rows: [Row]) -> Bool {
  opaque
  encoding(rows).size >= max_hashed_bytes or fingerprint == sha256.sha256_of(encoding(rows))
}

// Each cell follows its length, so that moving a boundary between two cells changes the hash.
spec fn encoding(rows: [Row]) -> [u8] { rows.flat_map(row => row_encoding(row)) }
spec fn row_encoding(cells: [Text]) -> [u8] { cells.flat_map(cell => cell_encoding(cell)) }
spec fn cell_encoding(cell: Text) -> [u8] { u64.wrap(cell.size).le_bytes() + cell.bytes }

fn encode(rows: [Row]) -> List<u8> {
  claim result == encoding(rows)

  var encoded = List<u8>()
  for done, row in rows {
    for position, cell in row {
      invariant encoded == encoding(rows[..done]) + row_encoding(row[..position])

      encoded.put_le64(u64(cell.size))
      encoded.extend(cell)
    }
  }

  encoded
}

// SHA-256 gives the same digest for their different bytes, or there are too many bytes to say.
pub spec fn collide(a: [Row], b: [Row]) -> Bool {
  if max(encoding(a).size, encoding(b).size) >= max_hashed_bytes { return true }
  encoding(a) != encoding(b) and sha256.sha256_of(encoding(a)) == sha256.sha256_of(encoding(b))
}

// No change to any cell, or to the order of the rows, is hidden from the hash.
pub proof fn a_fingerprint_identifies_its_rows(fingerprint: Fingerprint, a: [Row], b: [Row]) {
  require covers(fingerprint, a), covers(fingerprint, b), not collide(a, b)
  require a.size == b.size, every i in 0..a.size { a[i].size == b[i].size }
  claim a == b

  other_rows_give_other_bytes(a, b)
}

proof fn other_rows_give_other_bytes(a: [Row], b: [Row]) {
  require a.size == b.size, every i in 0..a.size { a[i].size == b[i].size }
  require encoding(a) == encoding(b), encoding(a).size < max_hashed_bytes
  decreases a.size
  claim a == b

  if not a.is_empty() {
    prove encoding(a) == row_encoding(a[0]) + encoding(a[1..])
    prove encoding(b) == row_encoding(b[0]) + encoding(b[1..])
    same_first_row(a[0], encoding(a[1..]), b[0], encoding(b[1..]))
    other_rows_give_other_bytes(a[1..], b[1..])
  }
}

proof fn same_first_row(a: [Text], after_a: [u8], b: [Text], after_b: [u8]) {
  require a.size == b.size, row_encoding(a) + after_a == row_encoding(b) + after_b
  require row_encoding(a).size + after_a.size < max_hashed_bytes
  decreases a.size
  claim a == b and after_a == after_b

  if not a.is_empty() {
    same_first_cell(a[0], row_encoding(a[1..]) + after_a, b[0], row_encoding(b[1..]) + after_b)
    same_first_row(a[1..], after_a, b[1..], after_b)
  }
}

proof fn same_first_cell(a: Text, after_a: [u8], b: Text, after_b: [u8]) {
  require cell_encoding(a) + after_a == cell_encoding(b) + after_b
  require cell_encoding(a).size + after_a.size < max_hashed_bytes
  claim a == b and after_a == after_b

  prove a.size == b.size
}
