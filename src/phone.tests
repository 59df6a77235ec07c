fn share_for(collector: Size, share: Share) -> Message {
  Message { round: 7, from: :phone(4), to: :collector(collector), body: :share(share) }
}

test "a phone sends the same shares until each has a receipt" {
  var phone = Phone.new(4, 7, 30, [5, 7])
  expect phone.wake(0) == [share_for(0, 5), share_for(1, 7), share_for(2, 18)]

  phone.receive(share_for(1, 7).reply(:receipt))
  expect phone.wake(5) == [share_for(0, 5), share_for(2, 18)]
}

test "a receipt from an earlier round doesn't count" {
  var phone = Phone.new(4, 7, 30, [5])
  phone.receive(Message { ..share_for(0, 5).reply(:receipt), round: 6 })
  expect phone.wake(5) == [share_for(0, 5), share_for(1, 25)]
}

test "a phone gives up when the collectors close" {
  phone = Phone.new(4, 7, 30, [5])
  expect phone.wake(39).size == 2
  expect phone.wake(40).is_empty()
}

test "with a quorum, each collector is sent the polynomial's value at its own number" {
  expect Phone.for_quorum(4, 7, 30, [5], 3).wake(0)
    == [share_for(0, 35), share_for(1, 40), share_for(2, 45)]
}
