test "a record is saved and read as it is in the stores that exist" {
  files: Checksums = Map.of_pairs([("fleet.csv", some("2cf24dba"))])
  (record, saved) = each(
    (Record.no_checksums, `"older"`),
    (Record.files(files), `{"files":{"fleet.csv":"2cf24dba"}}`),
  )
  expect json.encode(record) == saved
  expect json.decode_saved<Record>(saved) == record
}
