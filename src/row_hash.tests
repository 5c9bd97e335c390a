import codec

fn fingerprint_of(rows: [Row]) -> Fingerprint { RowHash.new().after(rows).fingerprint() }

test "a fingerprint is what Python's hashlib gives for the lengths and the cells" {
  expect codec.hex(fingerprint_of([["1", "Café", "A"], ["2", "", "B"]]))
    == "e9790f489c72ddea6151f803bc64655eeca5c1cdd00d430fdabc13be328bcf2f"
}

test "it doesn't depend on how the rows were batched" (first: List<Row>, second: List<Row>) {
  expect RowHash.new().after(first).after(second).fingerprint() == fingerprint_of(first + second)
}
