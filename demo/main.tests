import system { FakeLog, FakeStdout }

test "each client gets its own total, and Globex's refusal doesn't reach the next request" {
  var stdout = FakeStdout.new()
  code = with Console = edit stdout, Log = FakeLog.new() { main() }
  expect code == 0
  expect stdout.out.utf8_lossy().starts_with("""
    Invoice's order: Invoice, Audited, Taxed, Document
    Under hooli: Invoice, Audited, Taxed, Document, Rush

    acme asks for the total of #0
      opened #0
      closed #0
      total 216
    globex asks for the total of #1
      failed in before Invoice.total in globex: needs approval
    initech asks for the total of #1
      opened #1
      closed #1
      total 1080
    hooli asks for the total of #1
      opened #1
      closed #1
      total 1100

    Acme's chain:
      around Invoice.total in acme
      before Audited.total
      primary Taxed.total
      primary Document.total
      after Audited.total
    """)
}
