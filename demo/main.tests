import system { FakeLog, FakeStdout }

test "the correction reaches both manuals, but not the frozen copy" {
  var stdout = FakeStdout.new()
  code = with Console = edit stdout, Log = FakeLog.new() { main() }
  expect code == 0
  expect stdout.out.utf8_lossy().trim_end() == """
    Correcting the notice, which is used in cleaning, iron, kettle
    kettle: KETTLE. Unplug it. Wait at least 30 minutes. Wipe it down.
    iron: IRON. Wait at least 30 minutes. Store it upright.
    kettle-v1: KETTLE. Unplug it. Wait 5 minutes. Wipe it down.
    Seeking to "30 minutes" read 10 bytes
    Refused: that would create a loop: notice -> kettle -> cleaning -> notice
    Refused: the file is still included by cleaning, iron
    """
}
