test "the dolls make their own emergencies, but only after a long quiet" {
  rooms = Layout()
  var dolls = Whims()
  expect dolls.wait_for(139, rooms) is none
  dolls.put_off()
  expect dolls.wait_for(139, rooms) is none
  expect dolls.wait_for(1, rooms)?.orders == [Order.banquet]

  fall = dolls.wait_for(140, rooms) else panic("no whim")
  expect fall.news == "A pigeon has fallen down the west chimney." and fall.orders.size == 6
  expect fall.orders.all(order => order is :soot(at) and plan.room_at(at)?.left == 0)
  expect dolls.wait_for(140, rooms)?.orders == [Order.vacation(:cooking)]
}
