import system { FakeLog, FakeStdout }

test "the demo takes a grant through every step" {
  var stdout = FakeStdout.new()
  code = with Console = edit stdout, Log = FakeLog.new() { main() }
  expect code == 0
  expect stdout.out.utf8_lossy() == """
    Who may screen?
      Ann is allowed, as in screen: Ann, assess: Di, approve: Cy, notify: Ann
      Cy is allowed, as in screen: Cy, assess: Ann, approve: Cy, notify: Cy
      Bo would strand notify, under 'one contact'
    Ann takes it.
    Who may assess?
      Di is allowed, as in screen: Ann, assess: Di, approve: Cy, notify: Ann
      Ed is allowed, as in screen: Ann, assess: Ed, approve: Cy, notify: Ann
      Ann is barred by 'blind assessment', since Ann did screen
      Bo is barred by 'blind assessment', since Ann did screen
      Cy would strand approve, under 'four eyes'
    Di takes it.
    Who may approve?
      Cy is allowed, as in screen: Ann, assess: Di, approve: Cy, notify: Ann
    Cy takes it.
    Who may notify?
      Ann is allowed, as in screen: Ann, assess: Di, approve: Cy, notify: Ann
      Cy is barred by 'one contact', since Ann did screen
    Ann takes it.

    """
}
