import system { FakeDisk }

with Fs, Disk, FileInfo, FileControl = FakeDisk.new()

test "a ledger with no trace of withheld files may have paired anyone, after its first release" {
  (releases, fields, is_paired) = each(
    (1, "", false),
    (2, "", true),
    (2, `,"rival_paths":[],"rival_digests":[]`, false),
    (2, `},{"path":"N/A/a/2","digests":["2"],"withheld_digest":"3"`, false),
  )
  households = `[{"path":"N/A/a/1","digests":["1"]` + fields + `}]`
  saved =
    `{"releases":` + "{releases}" + `,"cohorts":[{"minimum":1,"households":` + households + `}]}`
  Fs.files["private/ledger.json"] = saved.bytes
  expect (load("private", false).cohorts[0].households[0].is_paired == true) == is_paired
}
