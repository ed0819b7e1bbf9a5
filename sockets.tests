expect SocketSet.empty().is_empty()
expect SocketSet.empty().complement().size() == 128
expect "{SocketSet.of([127, 0, 64, 63, 0])}" == "[0, 63, 64, 127]"
expect Socket.of(-1) is none and Socket.of(128) is none
expect Channel.of(-1) is none and Channel.of(16) is none
expect Socket.of(0) == 0 and Socket.of(127) == 127 and Channel.of(0) == 0 and Channel.of(15) == 15

test "each socket has a bit of its own" {
  socket = Socket(each(0..128))
  expect SocketSet.only(socket).list() == [socket]
  expect SocketSet.only(socket).size() == 1
}

test "a list rises and has no repeats, whatever order the set was made in" {
  expect SocketSet.empty().list() == []
  expect SocketSet.of([127, 64, 63, 64, 8, 7, 0, 127]).list() == [0, 7, 8, 63, 64, 127]
  expect SocketSet.empty().complement().list() == List.filled_by(128, number => Socket(number))
}

test "a printed set names all of its sockets, however many it has" {
  first = each(0..=128)
  numbers = List.filled_by(128 - first, offset => first + offset)
  set = SocketSet.of(numbers.map(number => Socket(number)))
  expect "{set}" == "[" + numbers.map(number => "{number}").join(", ") + "]"
}

test "the operations agree with those of a Set" (left: List<Socket>, right: List<Socket>) {
  a = SocketSet.of(left)
  b = SocketSet.of(right)
  expect a.size() == Set.of(left).size
  expect a.is_empty() == left.is_empty()
  expect a.union(b).list() == Set.of(left).union(Set.of(right)).keys().sorted()
  expect a.intersection(b).list() == Set.of(left).intersection(Set.of(right)).keys().sorted()
  expect a.difference(b).list() == Set.of(left).difference(Set.of(right)).keys().sorted()
}

test "lowest takes the start of the list, for every count" (missing: List<Socket>) {
  for set in [SocketSet.of(missing), SocketSet.of(missing).complement()] {
    for count in 0..=set.size() { expect set.lowest(count)?.list() == set.list()[..count] }
    expect set.lowest(set.size() + 1) is none
  }
}

test "any pattern of sockets in a channel fills that channel and no other" {
  for channel in 0..16 {
    first = channel * 8
    whole = List.filled_by(8, offset => Socket(first + offset))
    for pattern in 1..256 {
      some_sockets = whole.filter(socket => (pattern >> (Int(socket) - first)) & 1 == 1)
      expect SocketSet.of(some_sockets).whole_channels().list() == whole
    }
  }
}
