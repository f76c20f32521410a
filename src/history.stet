// Reads a ledger file back, and replays its entries.
import io
import system
import ./entries { Entry, events_in, is_whole_lines }
import ./journal { Journal }
import ./ledger { Unusable }
import ./lost_ledger { Lookalikes }

// `size` leaves out a torn last line. `text` is all that was read.
pub data History {
  journal: Journal = Journal.new(),
  last: Entry? = none,
  size: Size = 0,
  lacks_newline: Bool = false,
  lookalikes: Lookalikes = Lookalikes.new(),
  text: ProofOnly<List<u8>> = proof_only([]),
}

// The text once a torn last line is dropped, or a missing newline is added.
pub spec fn History.mended(self) -> [u8] {
  @text[..min(@size, @text.size)] + if @lacks_newline { ['\n'] } else { [] }
}

// Whether the journal has every entry that has been read, in order, and mending the text loses
// none.
pub spec fn History.has_every_entry(self) -> Bool {
  @journal.events == events_in(@text)
    and @size <= @text.size
    and is_whole_lines(@mended())
    and @journal.events == events_in(@mended())
    and @journal.ends_with(@last)
}

// Whether the text is all that comes before the input's position, so that reading can go on.
spec fn History.is_up_to(self, input: io.Reader) -> Bool {
  input.end == system.no_limit and @size == @text.size and @size == input.position()
}

spec fn History.is_start_of(self, contents: [u8]) -> Bool {
  @text.is_prefix_of(contents) and (not @lacks_newline or @text == contents)
}

// Reads the whole file.
pub fn read(file: io.File) -> History {
  claim never uses files except [files.read]
  claim if succeeds { result.has_every_entry() }
  claim every contents: List<u8> {
    if succeeds and io.holds(file.name, contents) { result.text == contents }
  }

  var history = History {}, input = file.reader()
  loop {
    invariant every contents: List<u8> {
      if io.holds(file.name, contents) { history.is_start_of(contents) }
    }

    if not history.read_entry(edit input) { return history }
  }
}

// Reads as far as the first entry that has this ticket, or to the end if none has.
pub fn read_to_ticket(file: io.File, ticket: Text) -> History {
  claim never uses files except [files.read]
  claim if succeeds { result.has_every_entry() }

  var history = History {}, input = file.reader()
  while not history.journal.tickets.has(ticket) {
    if not history.read_entry(edit input) { break }
  }

  history
}

// Replays the next entry. Returns false if there's none.
fn History.read_entry(edit self, edit input: io.Reader) -> Bool {
  proved require @is_up_to(input) and @has_every_entry()
  claim input.name == old input.name
  claim if succeeds { @has_every_entry() }
  claim if succeeds and result { @is_up_to(input) }
  claim every contents: List<u8> {
    if succeeds and io.holds(input.name, contents) and (old self).is_start_of(contents) {
      if result { @is_start_of(contents) } else { @text == contents }
    }
  }

  if @lacks_newline { return false }
  (line, is_finished) = read_line(edit input)
  if line.is_empty() and not is_finished { return false }
  proof entries.another_line(@text, line)
  @text = proof_only(if is_finished { @text + line + ['\n'] } else { @text + line })
  number = (@last?.number else 0) + 1
  entry = entries.parse(line) else {
    // A crash during a write leaves part of a line, or zeros in it. Nothing was delivered under
    // that entry, so it can be dropped.
    if not is_finished or (line.has(0) and input.fill(1) == 0) { return false }
    fail Unusable.damaged(number)
  }

  if entry.number != number or not @journal.replay(entry.event.value) {
    fail Unusable.damaged(number)
  }

  @lookalikes.note(entry)
  @last = entry
  @size = input.position()
  @lacks_newline = not is_finished
  true
}

// Returns the next line, and whether a newline ended it. If none did, the input has ended.
fn read_line(edit input: io.Reader) -> (List<u8>, Bool) {
  spec start = (old input).position()
  claim input.name == old input.name and input.end == old input.end
  claim if succeeds {
    not result.0.has('\n')
      and input.position() == start + result.0.size + if result.1 { 1 } else { 0 }
  }

  claim every contents: List<u8> {
    if succeeds
        and input.end == system.no_limit
        and io.holds(input.name, contents)
        and 0 <= start <= contents.size {
      if result.1 {
        appears_at(contents, result.0 + ['\n'], start)
      } else {
        contents[start..] == result.0
      }
    }
  }

  var line = List<u8>()
  while input.fill(1) > 0 {
    invariant input.name == old input.name and input.end == old input.end
    invariant not line.has('\n') and input.position() == start + line.size
    invariant every contents: List<u8> {
      if input.end == system.no_limit
          and io.holds(input.name, contents)
          and 0 <= start <= contents.size {
        appears_at(contents, line, start)
      }
    }

    size = input.buffered().find_or_end('\n')
    line.extend(input.buffered()[..size])
    if size < input.buffered().size {
      input.skip(size + 1)
      return (line, true)
    }

    input.skip(size)
  }

  (line, false)
}
