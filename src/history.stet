// Reads a ledger file back, and replays its entries.
import io
import system
import ./entries { Entry, events_in, is_whole_lines }
import ./journal { Journal }
import ./ledger { Unusable }
import ./lost_ledger { Lookalikes }

// `size` leaves out a torn last line. `text` is all that was read.
pub data History {
  journal: Journal = Journal.new(),
  last: Entry? = none,
  size: Size = 0,
  lacks_newline: Bool = false,
  lookalikes: Lookalikes = Lookalikes.new(),
  text: ProofOnly<List<u8>> = proof_only([]),
}

// The text once a torn last line is dropped, or a missing newline is added.
pub spec fn History.mended(self) -> [u8] {
  @text[..min(@size, @text.size)] + if @lacks_newline { ['\n'] } else { [] }
}

// With `until_ticket`, it stops after the first entry that has that ticket.
pub fn read(file: io.File, until_ticket: Text? = none) -> History {
  claim never uses files except [files.read]

  // The journal has every entry in the file, in order, and mending the file loses none.
  claim every contents: List<u8> {
    if succeeds and until_ticket is none and io.holds(file.name, contents) {
      result.text == contents
    }
  }

  claim if succeeds { result.journal.events == events_in(result.text) }
  claim if succeeds {
    result.size <= result.text.size
      and is_whole_lines(result.mended())
      and result.journal.events == events_in(result.mended())
  }

  claim if succeeds { result.journal.ends_with(result.last) }

  var history = History {}, input = file.reader()
  while not history.lacks_newline {
    invariant input.name == file.name and input.end == system.no_limit
    invariant history.size == history.text.size and history.size == input.position()
    invariant every contents: List<u8> {
      if io.holds(file.name, contents) {
        history.text.is_prefix_of(contents)
          and (not history.lacks_newline or history.text == contents)
      }
    }

    invariant history.journal.events == events_in(history.text)
    invariant is_whole_lines(history.mended())
      and history.journal.events == events_in(history.mended())
    invariant history.journal.ends_with(history.last)

    (line, is_finished) = read_line(edit input)
    if line.is_empty() and not is_finished { break }
    proof entries.another_line(history.text, line)
    history.text =
      proof_only(if is_finished { history.text + line + ['\n'] } else { history.text + line })
    number = (history.last?.number else 0) + 1
    entry = entries.parse(line) else {
      // A crash during a write leaves part of a line, or zeros in it. Nothing was delivered under
      // that entry, so it can be dropped.
      if not is_finished or (line.has(0) and input.fill(1) == 0) { break }
      fail Unusable.damaged(number)
    }

    if entry.number != number or not history.journal.replay(entry.event.value) {
      fail Unusable.damaged(number)
    }

    history.lookalikes.note(entry)
    history.last = entry
    history.size = input.position()
    history.lacks_newline = not is_finished
    if until_ticket is some(ticket) and history.journal.tickets.has(ticket) { break }
  }

  history
}

// Returns the next line, and whether a newline ended it. If none did, the input has ended.
fn read_line(edit input: io.Reader) -> (List<u8>, Bool) {
  spec start = (old input).position()
  claim input.name == old input.name and input.end == old input.end
  claim if succeeds {
    not result.0.has('\n')
      and input.position() == start + result.0.size + if result.1 { 1 } else { 0 }
  }

  claim every contents: List<u8> {
    if succeeds
        and input.end == system.no_limit
        and io.holds(input.name, contents)
        and 0 <= start <= contents.size {
      if result.1 {
        appears_at(contents, result.0 + ['\n'], start)
      } else {
        contents[start..] == result.0
      }
    }
  }

  var line = List<u8>()
  while input.fill(1) > 0 {
    invariant input.name == old input.name and input.end == old input.end
    invariant not line.has('\n') and input.position() == start + line.size
    invariant every contents: List<u8> {
      if input.end == system.no_limit
          and io.holds(input.name, contents)
          and 0 <= start <= contents.size {
        appears_at(contents, line, start)
      }
    }

    size = input.buffered().find_or_end('\n')
    line.extend(input.buffered()[..size])
    if size < input.buffered().size {
      input.skip(size + 1)
      return (line, true)
    }

    input.skip(size)
  }

  (line, false)
}
