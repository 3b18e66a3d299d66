import system { FakeLog, FakeStdout }

test "the order only gets through when loss is allowed" {
  var stdout = FakeStdout.new()
  code = with Console = edit stdout, Log = FakeLog.new() { main() }
  expect code == 0
  expect stdout.out.utf8_lossy() == """
    exact: refused, lines[0].quantity: text_to_int would be respelled
    respelled: refused, lines[1].quantity: decimal_to_int would be lossy
    lossy: order 9007199254740993 has 5 items
      id: text_to_int (exact)
      is_paid: int_to_bool (exact)
      tags: item_to_list (exact)
      lines[0].sku: int_to_text (exact)
      lines[0].quantity: text_to_int (respelled)
      lines[1].quantity: decimal_to_int (lossy)

    """
}
