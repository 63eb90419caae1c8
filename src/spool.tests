import system { FakeDisk }
import unix

fn disk() -> FakeDisk {
  var fake = FakeDisk.new()
  fake.files["/tmp/other"] = []
  fake
}

with Fs, Disk, FileInfo, FileControl = disk(), Process = unix.FakeProcess.new()

test "pages read back from a file that has no name" {
  var spool = Spool()
  rye = Content { title: "Rye", text: "flour and water" }
  blank = Content { title: "", text: "" }
  spool.add([1; 32], rye)
  spool.add([2; 32], blank)
  spool.add([1; 32], rye)
  expect spool.get([2; 32]) == blank and spool.get([1; 32]) == rye
  expect io.list_names("/tmp") == ["other"]
}
