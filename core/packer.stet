// Packs spans that have no obstacle between them, so that the code that fills a row needn't ask
// whether there are lanes.

import ./lanes/blocks { Blocks, keeps_to_blocks }
import ./marks { earlier, later, order_chains }
import ./runs { Run, RunRules, Span, count_packed, pack_spans }

// `blocks` is none if there are no lanes.
pub data Packer { rules: RunRules, blocks: Blocks? }

// Places as many units as the spans can hold. They have to be in order.
pub inline fn Packer.pack(self, spans: [Span]) -> List<Run> {
  claim @has_packed(result, spans)

  if @blocks is some(blocks) { blocks.pack(spans, @rules) } else { pack_spans(spans, @rules) }
}

// How many units `pack` would place, which is quicker to find than where they go.
inline fn Packer.count(self, spans: [Span]) -> Int {
  if @blocks is some(blocks) { blocks.count(spans, @rules) } else { count_packed(spans, @rules) }
}

// These two take just the parts of the spans that are within the room. Most bays hold one span, so
// they save making a list for that.
pub fn Packer.pack_within(self, spans: [Span], room: Span) -> List<Run> {
  claim @has_packed_within(result, spans, room)

  if spans is [span] { return @pack([overlap(span, room)]) }
  @pack(cut_to(spans, room))
}

pub fn Packer.count_within(self, spans: [Span], room: Span) -> Int {
  if spans is [span] { return @count([overlap(span, room)]) }
  @count(cut_to(spans, room))
}

// The parts of the spans that are within the room.
fn cut_to(spans: [Span], room: Span) -> List<Span> {
  spans_in(spans, room).map(span => overlap(span, room))
}

// The spans that are at least partly within the room.
pub fn spans_in(spans: [Span], room: Span) -> [Span] {
  claim every span in result { spans.has(span) }

  rest = spans[spans.partition_point(span => not room.start.is_before(span.end))..]
  rest[..rest.partition_point(span => span.start.is_before(room.end))]
}

fn overlap(a: Span, b: Span) -> Span {
  claim every run: Run, rules: RunRules {
    if rules.lies_in(run, result) { rules.lies_in(run, a) and rules.lies_in(run, b) }
  } by {
    // Without this, comparing the three fractions takes a long search.
    order_chains(a.start.exact(), result.start.exact(), run.start.exact())
  }

  Span { start: later(a.start, b.start), end: earlier(a.end, b.end) }
}

// The runs keep their rules and their blocks, and each lies within one of the spans.
pub spec fn Packer.has_packed(self, runs: [Run], spans: [Span]) -> Bool {
  @rules.allows(runs) and keeps_to_blocks(runs, @blocks, @rules) and every run in runs {
    any span in spans { @rules.lies_in(run, span) }
  }
}

pub spec fn Packer.has_packed_within(self, runs: [Run], spans: [Span], room: Span) -> Bool {
  @has_packed(runs, spans) and every run in runs { @rules.lies_in(run, room) }
}
