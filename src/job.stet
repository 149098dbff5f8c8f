// A job is a start position and the seams to weld. This module reads and writes its text:
//
//     start X Y Z
//     seam X1 Y1 Z1  X2 Y2 Z2  # a comment
//     oneway X1 Y1 Z1  X2 Y2 Z2
import ./geometry { Position, Vec3 }
import ./tour { max_seams }

// As given, a seam is welded from its first end to its second. A one-way seam always is.
pub data Seam { ends: [Position; 2], is_one_way: Bool = false }
pub type SeamCount = Int where 0 <= it <= max_seams
pub type Seams = List<Seam> where it.size <= max_seams
pub data Job { start: Position, seams: Seams, asks_to_rearrange: Bool = false }

// A rearranged job may get another first tour, and has shifts as well as reversals.
pub fn Job.is_rearranged(self) -> Bool {
  // The rules ask this too, so here is what it has to answer.
  claim result == (@asks_to_rearrange or any at in 0..@seams.size { @seams[at].is_one_way })

  @asks_to_rearrange or @seams.any(seam => seam.is_one_way)
}

pub fn start_line(start: Position) -> Text { "start {start.words()}\n" }

pub fn Seam.line(self) -> Text {
  "{if @is_one_way { "oneway" } else { "seam" }} {@ends[0].words()}  {@ends[1].words()}\n"
}

pub table Problem | message: LogLine {
  unknown_word    | "a line has to begin with start, seam or oneway"
  bad_start       | "a start needs three coordinates"
  bad_seam        | "a seam needs six coordinates"
  not_a_number    | "a coordinate isn't a number"
  out_of_range    | "a coordinate is more than a billion from zero"
  second_start    | "the job already has a start"
}

pub type Invalid = bad_line(line_number: Int, problem: Problem) | no_start | too_many_seams

pub Invalid is Shown {
  fn text(self) -> LogLine {
    match self {
      :bad_line(line_number, problem) => "line {line_number}: {problem.message}"
      :no_start => "the job has no start line"
      :too_many_seams => "the job has more than {max_seams} seams"
    }
  }
}

// Collects a job one line at a time.
pub type Parser { start: Position?, seams: List<Seam>, line_count: Int }

pub fn Parser.new() -> Parser { Parser { start: none, seams: [], line_count: 0 } }

// Takes the text up to an LF or a CR LF. That's several lines if it has a CR, which ends one too.
pub fn Parser.add_lines(edit self, text: [u8]) {
  for line in text.split('\r') { @add_line(line) }
}

fn Parser.add_line(edit self, line: [u8]) {
  @line_count += 1
  (content, _) = line.cut('#')
  @add_words(content.words().list()) catch problem { fail Invalid.bad_line(@line_count, problem) }
}

fn Parser.add_words(edit self, words: [[u8]]) {
  keyword = words.first() else return
  if keyword == "start".bytes {
    if words.size != 4 { fail Problem.bad_start }
    if @start is not none { fail Problem.second_start }
    @start = parse_position(words[1..])
  } else if keyword == "seam".bytes or keyword == "oneway".bytes {
    if words.size != 7 { fail Problem.bad_seam }
    ends = [parse_position(words[1..4]), parse_position(words[4..])]
    @seams.push(Seam { ends, is_one_way: keyword == "oneway".bytes })
  } else {
    fail Problem.unknown_word
  }
}

pub fn Parser.finish(take self) -> Job {
  claim succeeds == (old @start is not none and old @seams.size <= 1 << 31)
  claim never panics

  start = @start else fail Invalid.no_start
  if @seams.size > max_seams { fail Invalid.too_many_seams }
  Job { start, seams: take @seams }
}

fn parse_position(words: [[u8]]) -> Position {
  require words.size == 3

  x = words[0].to_float() else fail Problem.not_a_number
  y = words[1].to_float() else fail Problem.not_a_number
  z = words[2].to_float() else fail Problem.not_a_number
  Position.of(Vec3 { x, y, z }) else fail Problem.out_of_range
}
