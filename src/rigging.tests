import ./helpers { hoop, platform, rig_of, trampoline }

test "props may touch, but not overlap" {
  one = rig_of([platform(60, 5)])
  expect one.adding(each(platform(69, 5), platform(60, 8), hoop(60, 3))).props.size == 2
  expect one.adding(each(platform(68, 5), trampoline(60, 7), hoop(60, 4))) fails :no_room
}

test "the ladder and the seesaw keep their room" {
  expect Rig.new().adding(each(hoop(14, 5), platform(20, 12), trampoline(40, 4))) fails :no_room
}

test "a prop has to be inside the tent and above the net" {
  expect rig_of([platform(5, 2), platform(74, 15), hoop(60, 3), hoop(60, 16)]).props.size == 4
  outside = each(platform(4, 2), platform(75, 5), platform(60, 16), platform(60, 1), hoop(60, 2))
  expect Rig.new().adding(outside) fails :outside_ring
}

test "a prop is found from any of its cells, and can be taken away" {
  two = rig_of([platform(60, 5), hoop(30, 12)])
  expect two.prop_at(Cell { column: 33, row: 11 }) == hoop(30, 12)
  expect two.prop_at(Cell { column: 34, row: 11 }) is none
  expect two.without(platform(60, 5)).props == [hoop(30, 12)]
  expect two.without(ladder_perch) fails :nothing_there
}
