import rotation { plan }
import ./helpers { car_with_scrap }

test "old scrap is listed, but doesn't count toward the gap" {
  request = car_with_scrap()
  planned = plan(request)
  expect planned.replacements.map(due => due.unit).join("") == "XYABCDE"
  expect planned.replacements.map(due => due.date)
    == [0, 0, 18, 21, 23, 26, 28].filter_map(periods => request.start.plus_months(3 * periods))
  expect planned.smallest_gap() == 2
}
