import system { FakeDisk }

fn flock(pid: Int, file: Str) -> Text { "1: FLOCK  ADVISORY  READ {pid} {file} 0 EOF\n" }

expect parse_flock(flock(412, "fe:00:1311")) == Flock { taker: 412, device: "fe:00", inode: 1311 }
expect parse_flock("1: -> FLOCK  ADVISORY  WRITE 412 fe:00:1311 0 EOF") is none
expect parse_flock("1: POSIX  ADVISORY  READ 412 fe:00:1311 0 EOF") is none

test "holders are found by their descriptors, or else by the locks that they took"
    with Fs, Disk, FileInfo, FileControl = FakeDisk.new() {
  files: List<(Text, Text)> = [
    ("locks", flock(20, "fe:00:7") + flock(30, "fe:00:7") + flock(40, "fe:00:7")),
    ("self/fdinfo/3", "lock:\t{flock(1, "fe:00:2")}"),
    // It inherited the lock, twice, from 20, whose number now belongs to another program.
    ("100/comm", "printer\n"),
    ("100/fdinfo/10", "pos:\t0\nlock:\t{flock(20, "fe:00:7")}"),
    ("100/fdinfo/11", "pos:\t0\nlock:\t{flock(20, "fe:00:7")}"),
    ("20/comm", "bystander\n"),
    ("20/fdinfo/0", "pos:\t0\n"),
    // Its descriptors can't be seen. 40 has ended.
    ("30/comm", "ferry\n"),
    // It has locked the same inode on another disk.
    ("50/comm", "elsewhere\n"),
    ("50/fdinfo/3", "lock:\t{flock(50, "08:01:7")}"),
  ]

  for (name, text) in files { Fs.files["/proc/{name}"] = copy text.bytes }
  expect on_disk_of(2) == Map.of_pairs([
    (7, [Holder { pid: 30, name: "ferry" }, Holder { pid: 100, name: "printer" }]),
  ])
}
