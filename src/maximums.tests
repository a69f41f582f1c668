// Whole reports and messages for the maximums of boxes and of pages.
import server/scenarios
import ./commands { expect_refusal }

test "a second max is refused" with scenarios {
  source = """
    layout phone 320 max=400 max=500
    +~~~~~~~~~~~~+
    | lead h=240 |
    +~~~~~~~~~~~~+
    """
  expect_refusal(source, "stdin:1: a layout can have only one max")
}
