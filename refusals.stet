// The failures with which a board refuses a call. Those of loading are in saving.stet.

part of burnin

pub data SocketOccupied { socket: Socket }

SocketOccupied is Shown {
  fn text(self) -> Text {
    "socket {@socket} holds a part, so unload it before masking it"
  }
}

pub data PartNotPulled { socket: Socket }

PartNotPulled is Shown {
  fn text(self) -> Text {
    "socket {@socket} holds a part, so unload it before clearing its failure"
  }
}

pub data NotEnoughSockets { wanted: Size, free: Size }

NotEnoughSockets is Shown {
  fn text(self) -> Text {
    "can't place {@wanted.with_noun("part", "parts")} with {@free.with_noun("socket", "sockets")} free"
  }
}

pub data SocketNotOccupied { socket: Socket }

SocketNotOccupied is Shown {
  fn text(self) -> Text { "socket {@socket} isn't occupied" }
}

pub data SocketNotUsable { socket: Socket }

SocketNotUsable is Shown {
  fn text(self) -> Text { "socket {@socket} can't take a part" }
}
