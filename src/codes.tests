fn Codes.list(self) -> List<u32> { List.filled_by(@size(), i => @at(i)) }

test "a list widens just when a code needs it" {
  var codes = Codes(0, 0)
  codes.extend([0, 255], 255)
  expect codes == :narrow([0, 255])
  codes.extend([256, 65_535], 65_535)
  expect codes == :medium([0, 255, 256, 65_535])
  codes.extend([65_536], 65_536)
  expect codes == :wide([0, 255, 256, 65_535, 65_536])
}

test "codes are translated and padded" {
  large = u32(each(255, 256, 65_535, 65_536))
  expect Codes.narrow([1, 0, 1]).translated([7, large], 4).list() == [large, 7, large, 0]
}

test "codes are gathered and padded" {
  codes = each(Codes.narrow([5, 6, 7]), Codes.medium([5, 6, 7]), Codes.wide([5, 6, 7]))
  expect codes.gathered([2, 0, 2], 4).list() == [7, 5, 7, 0]
}
