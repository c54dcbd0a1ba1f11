import system { FakeLog, FakeStdout }

test "the demo learns the spacing, finds the loss and stops" {
  var stdout = FakeStdout.new()
  code = with Console = edit stdout, Log = FakeLog.new() { main() }
  expect code == 0
  expect stdout.out.utf8_lossy().trim_end() == """
                    true speed   measured     method   position       lost
    creeping              40.0       38.0     timing         12          0
                          40.0       48.6     timing         25          0
                          40.0       33.7     timing         38          0
    spacing learned       40.0       40.0     timing         79          0
                          40.0       40.0     timing         91          0
    racing              8000.0     7998.9   counting       4092          0
    polls missed        8000.0     7998.9   counting       4092          0
    loss found          8000.0     8001.9   counting       8092          4
    halted                 0.0       40.0   counting       8092          4
                           0.0        8.0   counting       8092          4
                           0.0        0.0    stopped       8092          4
    backing up          -200.0     -200.0     timing       7892          4
    """
}
