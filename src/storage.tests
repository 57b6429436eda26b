import sim
import system { FakeDisk }

with Fs, Disk, FileInfo, FileControl = FakeDisk.new()

test "a power cut during a save leaves the old draft or the new one" {
  var file = DraftFile("lpa.txt", "lpa.txt")
  file.save("old")
  Disk.power_loss_after = each(0..12)
  file.save("new") catch _ {}
  Disk.restart(each(0..10))

  found = io.read_text("lpa.txt")
  expect found == "new" or (found == "old" and file.contents == "old")
}
