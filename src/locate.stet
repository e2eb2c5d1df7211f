// Finds where a process has loaded a library. The maps don't say who made a mapping, and a process
// can map the file without loading it, as a debugger does. So each mapping of the file suggests
// some bases, and `Candidate.verdict` decides about each, by what else is there.
//
// The verdict goes by two kinds of evidence, since each finds loads that the other would miss:
// - All of the data is where the loader would put it. That says so much that little else is needed,
//   so the code may be gone from the file, or the kernel may have merged it with the data.
// - Other memory has replaced some of the data. What's left then has to look like the loader's own
//   work, with a separate piece of the file for each segment.
import ./elf { Library, Segment }
import ./maps { FileIdentity, Mapping, mapping_at, maps_byte }
import ./spans { PageSize }

// A base address at which a process may have loaded the library.
data Candidate {
  base: Int,
  mappings: [Mapping],
  file: read FileIdentity,
  library: read Library,
  page_size: PageSize,
}

// What's at the start of a segment of code.
type Code =
  | in_place       // the right part of the file, in a mapping that has none of the data
  | merged         // the same, but the mapping has data too, and it's all been made writable
  | moved          // other memory, since some programs move their code to huge pages
  | perhaps_moved  // the middle of another file's code, which may only happen to be there
  | missing

fn Candidate.code_at(self, segment: Segment) -> Code {
  start = @base + segment.span.start.round_down(@page_size)
  mapping = mapping_at(@mappings, start) else return :missing
  if not mapping.is_executable { return :missing }
  if not mapping.is_of(@file) {
    return if mapping.inode == 0 or mapping.span.start == start { :moved } else { :perhaps_moved }
  }

  if not mapping.lines_up_with(@file, segment, @base) { return :missing }

  has_data_too =
    @library.segments.any(other => other.is_writable and mapping.overlaps(other, @base))
  if not has_data_too { :in_place } else if mapping.is_writable { :merged } else { :missing }
}

fn Candidate.all_code(self) -> List<Code> {
  @library.segments.filter(segment => segment.is_executable).map(segment => @code_at(segment))
}

pub spec fn maps_segment(
  mappings: [Mapping],
  base: Int,
  file: FileIdentity,
  segment: Segment,
) -> Bool {
  every at in 0..min(segment.file_size, segment.span.size()) {
    maps_byte(mappings, base + segment.span.start + at, file, segment.file_offset + at)
  }
}

// Returns whether every byte of a writable segment is where the loader would put it. The mappings
// may be split or merged.
fn has_data(mappings: [Mapping], file: FileIdentity, segment: Segment, base: Int) -> Bool {
  claim if result { maps_segment(mappings, base, file, segment) }

  var address = base + segment.span.start
  while address < base + segment.span.end {
    mapping = mapping_at(mappings, address) else return false
    if not mapping.is_private { return false }

    is_from_file = address < base + segment.file_end()
    if is_from_file and not mapping.lines_up_with(file, segment, base) { return false }

    address = mapping.span.end
  }

  true
}

fn Candidate.has_every_segment(self) -> Bool {
  @library.segments.all(segment => {
    if segment.is_writable { return has_data(@mappings, @file, segment, @base) }
    if segment.is_executable { return @code_at(segment) != :missing }
    mapping_at(@mappings, @base + segment.span.start) is not none
  })
}

// Returns whether a mapping of the file starts just where the loader would start a segment's.
fn Candidate.starts_a_segment(self) -> Bool {
  @library.segments.any(segment => {
    start = @base + segment.span.start.round_down(@page_size)
    mapping = mapping_at(@mappings, start) else return false
    mapping.span.start == start
      and mapping.is_of(@file)
      and mapping.file_offset == segment.file_offset.round_down(@page_size)
  })
}

fn Candidate.is_still_writable(self) -> Bool {
  @library.segments.all(segment => {
    if not segment.is_writable { return true }

    @library.relro is some(relro) and relro.covers(segment.span) or @mappings.any(mapping => {
      // Memory that's no file's may only happen to be where .bss would.
      is_telling = mapping.is_of(@file) or segment.file_size == 0
      mapping.is_writable and is_telling and mapping.overlaps(segment, @base)
    })
  })
}

// One plain mapping of the whole file can have the data in the right place too. But it isn't
// writable, and it doesn't have the code in a mapping of its own. A load has at least one of those,
// even if the library has since made its data read-only, or moved its code.
fn Candidate.is_whole(self) -> Bool {
  @has_every_segment()
    and @starts_a_segment()
    and (@all_code().has(:in_place) or @is_still_writable())
}

// The loader maps each segment by itself, so what's left of one is within its pages of the file.
fn Candidate.count_pieces(self, segment: Segment) -> Int {
  @mappings.count(mapping => {
    mapping.is_private
      and (mapping.is_executable or not segment.is_executable)
      and mapping.lines_up_with(@file, segment, @base)
      and @base + segment.span.start.round_down(@page_size) <= mapping.span.start
      and mapping.span.end <= @base + segment.file_end().round_up(@page_size)
  })
}

// A plain mapping of the file runs on from one segment into the place of another.
fn Candidate.runs_on(self, mapping: Mapping) -> Bool {
  segments = @library.segments
  if not segments.any(segment => mapping.lines_up_with(@file, segment, @base)) { return false }

  covered = segments.filter(segment => mapping.overlaps(segment, @base))
  covered.size > 1 or covered.any(segment => {
    not segment.is_writable and not mapping.lines_up_with(@file, segment, @base)
  })
}

type Verdict =
  | whole    // a load that has all of its data
  | partial  // a load that has lost some of its pages
  | unclear  // it may be what's left of a load, but that's too little to be sure
  | no_load

// A partial load still has code and several pieces of the file, and no mapping that runs on. If
// just one of those signs is missing, it may or may not be a load.
table verdict_on_pieces(has_code: Bool, has_several_pieces: Bool, runs_on: Bool) -> Verdict {
  true  | true  | false => :partial
  false | true  | false => :unclear
  true  | false | false => :unclear
  true  | true  | true  => :unclear
  _     | _     | _     => :no_load
}

fn Candidate.verdict(self) -> Verdict {
  // A whole load never has another file's data, or this one's in another place.
  claim if result == :whole {
    every segment in @library.segments {
      if segment.is_writable { maps_segment(@mappings, @base, @file, segment) }
    }
  }

  if @is_whole() { return :whole }

  var code_pieces = 0, other_pieces = 0
  for segment in @library.segments {
    pieces = @count_pieces(segment)
    if segment.is_executable { code_pieces += pieces } else { other_pieces += pieces }
  }

  if code_pieces + other_pieces == 0 { return :no_load }

  // A program may map the code a second time, so that alone is never enough.
  verdict_on_pieces(
    has_code: code_pieces > 0 or @all_code().all(code => code == :moved),
    has_several_pieces: other_pieces > 0 and code_pieces + other_pieces > 1,
    runs_on: @mappings.any(mapping => @runs_on(mapping)),
  )
}

// Returns the bases that would put some of this mapping in a segment, where the loader would.
fn suggested_bases(mapping: Mapping, file: FileIdentity, library: Library) -> List<Int> {
  if not mapping.is_of(file) { return [] }

  offset = mapping.file_offset else return []
  library.segments.filter_map(segment => {
    base = mapping.span.start - offset + segment.file_offset - segment.span.start
    if mapping.overlaps(segment, base) { base } else { none }
  })
}

pub data Search {
  // Each load's address, as there can be several with dlmopen. It's negative if the library was
  // loaded below the address that it was linked for.
  bases: List<Int>,
  has_unclear_load: Bool,
}

pub fn search(
  mappings: [Mapping],
  file: FileIdentity,
  library: Library,
  page_size: PageSize,
) -> Search {
  // No load is counted twice.
  claim result.bases.all_distinct(base => base)

  var verdicts = Map<Int, Verdict>(), partial = List<(Size, Int)>()
  for at, mapping in mappings {
    for base in suggested_bases(mapping, file, library) {
      candidate = Candidate { base, mappings, file, library, page_size }
      verdict = verdicts.get_or_insert_by(base, () => candidate.verdict())
      if verdict == :partial { partial.push((at, base)) }
    }
  }

  // Segments can share a page of the file, so a piece of one load can look like part of another.
  // The whole loads have first call on their mappings, and then the partial ones in order of
  // address.
  var bases = verdicts.keys().filter(base => verdicts.get(base) == :whole)
  for (at, base) in partial {
    is_taken =
      bases.any(found => library.segments.any(segment => mappings[at].overlaps(segment, found)))
    if not is_taken { bases.push_unique(base) }
  }

  Search { bases, has_unclear_load: verdicts.values().has(:unclear) }
}
