// These tests look for the suitcases in the finished SVG.
import ./log
import ./picture { groups }
import ./poster

test "a suitcase takes 24 hours away, in one trip or several" {
  (back, suitcases) = each(("11:59:59", 0), ("12:00", 1))
  text = """
    when,who,what
    2027-01-04 12:00,Al,home
    2027-01-06 00:00,Al,away
    2027-01-06 {back},Al,back
    2027-01-04,Mum,bins
    2027-01-07,Mum,bins
    """
  expect groups(poster.paint(log.parse(text), "Us", 1), "suitcase").size == suitcases
}
