// What's known of a copy of a result, gathered as it's written.
import codec
import io
import sha256 { Sha256 }
import ./body { Search }
import ./book { Release }
import ./header
import ./second_header

// `bytes` are all that have been written to the copy. The rest is known of just those.
pub type Copied {
  pub readonly start: List<u8> = [],
  digest: Sha256 = Sha256.new(),
  search: Search = Search.new(),
  pub readonly bytes: ProofOnly<List<u8>> = proof_only([]),
}
  claim @start == @bytes[..min(@bytes.size, header.max_bytes)]
  claim @bytes.size >= max_proved_bytes or @digest.has_input(@bytes)
  claim @search.bytes == @bytes

// What's proved of SHA-256 stops at this size.
const max_proved_bytes = 1 << 60

pub fn Copied.new() -> Copied { Copied {} }

pub fn Copied.write(edit self, chunk: [u8], add: fn([u8]) fails io.Error) {
  claim @bytes == old @bytes + chunk
  claim call_add.calls.size <= 1
  claim if succeeds { call_add(chunk) returned _ }

  spec earlier = self
  @start.extend(chunk.first_items(header.max_bytes - @start.size))
  @digest.add(chunk)
  @search.add(chunk)
  @bytes = proof_only(@bytes + chunk)
  proof if @bytes.size < max_proved_bytes {
    @digest.add_appends_input(earlier.digest, earlier.bytes, chunk)
  }

  call_add(chunk, add)
}

// A claim can name this, but not `add` itself.
fn call_add(chunk: [u8], add: fn([u8]) fails io.Error) { add(chunk) }

// The one release that the file holds.
pub fn Copied.release(self) -> Release {
  claim if succeeds { not second_header.is_in(@bytes) }
  claim if succeeds {
    any header.parse(start) returned parsed { start == @start and parsed == result }
  }

  claim if fails {
    second_header.is_in(@bytes) or any header.parse(start) failed _ { start == @start }
  }

  release = header.parse(@start)
  if @search.has_second_header() { fail header.Problem.second_header }
  release
}

pub spec fn Copied.has_digest(self, hex: Text) -> Bool {
  @bytes.size >= max_proved_bytes or hex == codec.hex_of(sha256.sha256_of(@bytes))
}

pub fn Copied.sha256(self) -> Text {
  claim @has_digest(result)

  codec.hex(@digest.digest())
}
