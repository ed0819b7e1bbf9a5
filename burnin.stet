// Tracks which of a burn-in board's 128 sockets hold parts, have failed or are masked.

pub module

must be proved

import ./sockets

pub type Socket = sockets.Socket
pub type SocketSet = sockets.SocketSet
