// Writes and reads the text of a board's record, whose form README.md gives. This module only knows
// the form. Whether a record describes a board that can exist is for burnin.stet to say.

import codec
import crc
import ./short_order { ShortOrder }
import ./sockets { Socket, SocketSet, socket_count }

const heading = "burn-in board 1\n"

// What a record says.
pub data Contents {
  occupied: SocketSet,
  failed: SocketSet,
  masked: SocketSet,
  shorts: ShortOrder,
  suspect: SocketSet,
  to_pull: SocketSet,
}

// One item of a list, which is a single socket if `first` and `last` are the same.
data Run { first: Socket, last: Socket }

// Lines are counted from 1, and anything after the eighth is line 9.
pub data UnreadableLine { line: Int }

UnreadableLine is Shown {
  fn text(self) -> Text { "line {@line} of the record can't be read" }
}

// Every line can be read, but the check doesn't vouch for them.
pub data DamagedRecord {}

DamagedRecord is Shown {
  fn text(self) -> Text { "the record is damaged" }
}

// ## Writing

pub fn write(contents: Contents) -> Text {
  claim result == record_text(contents)

  body = heading
    + "occupied: {write_list(runs_of(contents.occupied))}\n"
    + "failed: {write_list(runs_of(contents.failed))}\n"
    + "masked: {write_list(runs_of(contents.masked))}\n"
    + "shorted: {write_list(singles(contents.shorts.list()))}\n"
    + "suspect: {write_list(runs_of(contents.suspect))}\n"
    + "to pull: {write_list(runs_of(contents.to_pull))}\n"

  "{body}check: {check_of(body)}\n"
}

fn check_of(body: [u8]) -> Text {
  claim result == check_text(body)

  codec.hex(crc.crc32(0, body).be_bytes())
}

fn write_list(runs: [Run]) -> Text {
  claim result == list_text(runs)

  if runs.is_empty() { "none" } else { runs.map(write_run).join(", ") }
}

fn write_run(run: Run) -> Text {
  claim result == run_text(run)

  if run.first == run.last { "{run.first}" } else { "{run.first}-{run.last}" }
}

// Returns the set's whole runs of consecutive sockets, in rising order.
fn runs_of(set: SocketSet) -> List<Run> {
  claim result.size <= socket_count
  claim every socket: Socket { covers(result, socket) == set.has(socket) }

  var runs = List<Run>()
  listed = set.list()
  for at, socket in listed {
    invariant every run in runs { run.first <= run.last }
    invariant every other: Socket { covers(runs, other) == listed[..at].has(other) }

    if edit runs.last() is some(run) and Int(run.last) + 1 == Int(socket) {
      run.last = socket
    } else {
      runs.push(Run { first: socket, last: socket })
    }
  }

  runs
}

fn singles(shorts: [Socket]) -> List<Run> { shorts.map(short => Run { first: short, last: short }) }

// ## Reading
// A list is parsed loosely, and then only accepted if it would be written just as it stands. So the
// reader can't take a second spelling of anything.

// Reads a record, and ignores a carriage return before any of its line feeds, unless that one could
// be hiding damage.
pub fn read(text: [u8]) -> Contents fails UnreadableLine | DamagedRecord {
  claim if succeeds { record_text(result) == text.replace("\r\n", "\n") }

  claim if succeeds {
    every saved: Contents {
      not is_cut_short(text, record_text(saved)) and not has_one_change(text, record_text(saved))
    }
  }

  claim if succeeds {
    every byte in text { byte < 0x80 }
  }

  claim every contents: Contents {
    if is_intact_copy(text, record_text(contents)) { succeeds and result == contents }
  }

  contents = read_exact(text.replace("\r\n", "\n"))
  if may_hide_a_byte(text) { fail DamagedRecord {} }

  proof keeps_high_bytes(text)
  proof if not text.has('\r') { nothing_to_ignore(text) }
  prove every saved: Contents { not is_cut_short(text, record_text(saved)) } by {
    a_cut_shows(saved, contents)
  }

  prove every saved: Contents {
    not has_one_change(record_text(contents), record_text(saved))
  } by {
    a_change_shows(saved, contents)
  }

  contents
}

// Whether the text is an intact record with one byte replaced by a carriage return. The check can't
// always tell, since ignoring that byte may leave a shorter record that has the same check.
fn may_hide_a_byte(text: [u8]) -> Bool {
  claim if result { has_lone_return(text) }
  claim every saved: Contents {
    if has_one_change(text, record_text(saved)) and text.has('\r') { result }
  }

  at = text.find('\r') else return false
  if text[at + 1..].has('\r') { return false }

  var mended = copy text
  for byte in 0..256 {
    invariant every saved: Contents {
      if has_one_change(text, record_text(saved)) { byte <= record_text(saved)[at] }
    }

    mended[at] = u8(byte)
    _ = read_exact(mended) catch _ { continue }
    return true
  }

  false
}

// Reads a text just as it stands, so any carriage return in it makes its line unreadable.
fn read_exact(text: [u8]) -> Contents fails UnreadableLine | DamagedRecord {
  claim if succeeds { record_text(result) == text }
  claim every contents: Contents {
    if text == record_text(contents) { succeeds and result == contents }
  }

  var lines = Lines { rest: text.strip_prefix(heading) else fail UnreadableLine { line: 1 } }
  occupied = lines.read_set("occupied: ") else fail UnreadableLine { line: 2 }
  failed = lines.read_set("failed: ") else fail UnreadableLine { line: 3 }
  masked = lines.read_set("masked: ") else fail UnreadableLine { line: 4 }
  shorts = lines.read_shorts("shorted: ") else fail UnreadableLine { line: 5 }
  suspect = lines.read_set("suspect: ") else fail UnreadableLine { line: 6 }
  to_pull = lines.read_set("to pull: ") else fail UnreadableLine { line: 7 }
  body = text[..text.size - lines.rest.size]

  // These steps settle the first seven lines before the check is read, which shortens the search.
  spec found = Contents { occupied, failed, masked, shorts, suspect, to_pull }
  prove body == body_text(found)
  prove every saved: Contents {
    if text == record_text(saved) { found == saved }
  } by {
    prove occupied == saved.occupied
    prove failed == saved.failed
    prove masked == saved.masked
    prove shorts == saved.shorts
    prove suspect == saved.suspect
    prove to_pull == saved.to_pull
  }

  check = lines.read_check("check: ") else fail UnreadableLine { line: 8 }
  if not lines.rest.is_empty() { fail UnreadableLine { line: 9 } }
  if check != check_of(body).bytes { fail DamagedRecord {} }

  Contents { occupied, failed, masked, shorts, suspect, to_pull }
}

// The part of a record that hasn't been read yet.
type Lines { rest: [u8] }

fn Lines.read_set(edit self, label: [u8]) -> SocketSet? {
  claim if result is some(set) { old @rest == line_text(label, set_text(set)) + @rest }
  claim every set: SocketSet {
    if (old @rest).starts_with(line_text(label, set_text(set))) { result == set }
  }

  list = try @read_line(label)
  set = set_of(try parse_list(list))
  prove every saved: SocketSet {
    if list == set_text(saved) { set == saved }
  } by {
    sockets.equal_if_same_sockets(set, saved)
  }

  if write_list(runs_of(set)).bytes == list { set } else { none }
}

fn Lines.read_shorts(edit self, label: [u8]) -> ShortOrder? {
  claim if result is some(shorts) { old @rest == line_text(label, shorts_text(shorts)) + @rest }
  claim every shorts: ShortOrder {
    if (old @rest).starts_with(line_text(label, shorts_text(shorts))) { result == shorts }
  }

  list = try @read_line(label)
  shorts = (try parse_list(list)).map(run => run.first)
  if write_list(singles(shorts)).bytes == list { ShortOrder.from_list(shorts) } else { none }
}

fn Lines.read_check(edit self, label: [u8]) -> [u8]? {
  claim if result is some(check) { old @rest == line_text(label, check) + @rest }
  claim every body: List<u8> {
    if (old @rest).starts_with(line_text(label, check_text(body))) {
      result is some(check) and check == check_text(body)
    }
  }

  check = try @read_line(label)
  if check.size == 8 and check.all(digit => digit is '0'..='9' | 'a'..='f') { check } else { none }
}

// Moves past a line, and returns what's between its label and its line feed.
fn Lines.read_line(edit self, label: [u8]) -> [u8]? {
  claim if result is some(value) { old @rest == line_text(label, value) + @rest }
  claim every value: List<u8> {
    if not value.has('\n') and (old @rest).starts_with(line_text(label, value)) {
      result is some(found) and found == value
    }
  }

  (value, after) = (try @rest.strip_prefix(label)).cut('\n')
  @rest = try after
  value
}

fn parse_list(list: [u8]) -> List<Run>? {
  claim every runs: List<Run> {
    if runs.size <= socket_count and list == list_text(runs) { result == runs }
  }

  var runs = List<Run>()
  if list == "none" { return runs }

  prove every saved: List<Run> {
    if list == list_text(saved) { are_items(list.parts(','), saved) }
  } by {
    list_splits(saved)
  }

  for item in list.split(',') {
    invariant runs.size <= list.parts(',').size
      and _rest.remaining() == list.parts(',')[runs.size..]
    invariant every saved: List<Run> {
      if list == list_text(saved) { runs == saved[..runs.size] }
    }

    // A longer list has to repeat a socket, so a huge one needn't be read to its end.
    if runs.size == socket_count { return none }
    runs.push(try parse_run(item.strip_prefix(" ") else item))
  }

  runs
}

fn parse_run(item: [u8]) -> Run? {
  claim every run: Run {
    if item == run_text(run) { result == run }
  }

  (first, last) = item.cut('-')
  Run { first: try parse_socket(first), last: try parse_socket(last else first) }
}

fn parse_socket(digits: [u8]) -> Socket? {
  claim every socket: Socket {
    if digits == signed_decimal(Int(socket)) { result == socket }
  }

  Socket.of(try digits.to_int())
}

fn set_of(runs: [Run]) -> SocketSet {
  claim every socket: Socket { result.has(socket) == covers(runs, socket) }

  var set = SocketSet.empty()
  for run in runs {
    for number in Int(run.first)..Int(run.last) + 1 { set = set.including(Socket(number)) }
  }

  set
}

// ## Proofs
// The rest of this file is never compiled. It starts with the form of a record, for claims to use.

pub spec fn record_text(contents: Contents) -> List<u8> {
  claim not result.has('\r')
  claim every byte in result { byte < 0x80 }

  body_text(contents) + line_text("check: ", check_text(body_text(contents)))
}

spec fn body_text(contents: Contents) -> List<u8> {
  heading.bytes
    + line_text("occupied: ", set_text(contents.occupied))
    + line_text("failed: ", set_text(contents.failed))
    + line_text("masked: ", set_text(contents.masked))
    + line_text("shorted: ", shorts_text(contents.shorts))
    + line_text("suspect: ", set_text(contents.suspect))
    + line_text("to pull: ", set_text(contents.to_pull))
}

spec fn line_text(label: [u8], value: [u8]) -> List<u8> { label + value + "\n" }

spec fn check_text(body: [u8]) -> List<u8> {
  opaque

  claim result.size == 8 and every digit in result { digit is '0'..='9' | 'a'..='f' }

  codec.hex_of(big_endian_bytes(crc.crc32_of(0, body), 4)).bytes
}

spec fn set_text(set: SocketSet) -> List<u8> { list_text(runs_of(set)) }

spec fn shorts_text(shorts: ShortOrder) -> List<u8> {
  list_text(shorts.list().map(short => Run { first: short, last: short }))
}

spec fn list_text(runs: [Run]) -> List<u8> {
  opaque

  claim every byte in result { ' ' <= byte <= 'z' }

  if runs.size == 0 { "none" } else { runs.map(run_text).join(", ") }
}

spec fn run_text(run: Run) -> List<u8> {
  claim result.size > 0 and every byte in result { byte is '0'..='9' | '-' }

  first = signed_decimal(Int(run.first))
  if run.first == run.last { first } else { first + "-" + signed_decimal(Int(run.last)) }
}

spec fn covers(runs: [Run], socket: Socket) -> Bool {
  any run in runs { run.first <= socket <= run.last }
}

// Whether these are the runs' texts, each but the first with a space in front.
spec fn are_items(items: [List<u8>], runs: [Run]) -> Bool {
  items.size == runs.size and every at, run in runs {
    items[at] == if at == 0 { run_text(run) } else { " " + run_text(run) }
  }
}

proof fn list_splits(runs: [Run]) {
  require runs.size > 0
  decreases runs.size

  claim are_items(list_text(runs).parts(','), runs) and list_text(runs) != "none"

  last = runs.size - 1
  if last > 0 {
    list_splits(runs[..last])
    prove list_text(runs) == list_text(runs[..last]) + [','] + (" " + run_text(runs[last]))
    parts_join(list_text(runs[..last]), ',', " " + run_text(runs[last]))
  }
}

// ## Proofs about damage

pub spec fn is_cut_short(text: [u8], whole: [u8]) -> Bool {
  text.size < whole.size and text == whole[..text.size]
}

// Whether the text is the original with exactly one byte replaced by another.
pub spec fn has_one_change(text: [u8], original: [u8]) -> Bool {
  text.size == original.size and any at in 0..text.size {
    text[at] != original[at] and text == original.with_item_at(at, text[at])
  }
}

// A record that's cut short has fewer than eight line feeds.
proof fn a_cut_shows(saved: Contents, other: Contents) {
  spec whole = record_text(saved)

  claim not is_cut_short(record_text(other), whole)

  has_eight_lines(saved)
  has_eight_lines(other)  // The prover can find this, but it's half of the reason.
  size = record_text(other).size
  if size < whole.size { prove whole[size..].count_of('\n') > 0 }
}

proof fn has_eight_lines(contents: Contents) { claim record_text(contents).count_of('\n') == 8 }

// A change to the first seven lines changes their CRC, and a change to the last line leaves them.
proof fn a_change_shows(saved: Contents, other: Contents) {
  claim not has_one_change(record_text(other), record_text(saved))

  body = body_text(saved)
  other_body = body_text(other)
  prove every at in 0..record_text(saved).size {
    if record_text(other).size == record_text(saved).size
        and record_text(other) == record_text(saved).with_item_at(at, record_text(other)[at]) {
      body == other_body
    }
  } by {
    if at < body.size {
      prove other_body == body.with_item_at(at, other_body[at])
      same_check_same_crc(body, other_body)

      // But two texts that differ in just one byte never have the same CRC.
      crc.crc32_shows_change(0, body, at, other_body[at])
    }
  }
}

proof fn same_check_same_crc(a: [u8], b: [u8]) {
  require check_text(a) == check_text(b)

  claim crc.crc32_of(0, a) == crc.crc32_of(0, b)

  codec.hex_round_trip(big_endian_bytes(crc.crc32_of(0, a), 4))
  codec.hex_round_trip(big_endian_bytes(crc.crc32_of(0, b), 4))
}

// ## Proofs about carriage returns

// Whether the text is one that has to be read as this record. That's the record itself, or a copy
// with carriage returns before two or more of its line feeds. A copy with just one nearly always
// loads too, but `may_hide_a_byte` can refuse it.
pub spec fn is_intact_copy(text: [u8], original: [u8]) -> Bool {
  text == original or (text.replace("\r\n", "\n") == original and not has_lone_return(text))
}

// Replacing one byte of a record can't give it more than one carriage return, so only a lone one
// can be hiding such a change.
spec fn has_lone_return(text: [u8]) -> Bool { text.count_of('\r') == 1 }

// A text with no carriage returns, such as a record that was just saved, is read as it stands.
proof fn nothing_to_ignore(text: [u8]) {
  require not text.has('\r')

  claim text.replace("\r\n", "\n") == text and not has_lone_return(text)
}

// Ignoring carriage returns drops no byte that isn't ASCII, so `read_exact` sees it and refuses it.
proof fn keeps_high_bytes(text: [u8]) {
  decreases text.size

  claim every byte in text {
    if byte >= 0x80 { text.replace("\r\n", "\n").has(byte) }
  }

  if text.find_bytes("\r\n") is some(at) { keeps_high_bytes(text[at + 2..]) }
}
