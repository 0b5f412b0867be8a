import ./spans { Span, Spans }

pub fn spans_in(lanes: [List<Span>]) -> Spans {
  var bounds: List<Size> = [0]
  for at, lane in lanes { bounds.push(bounds[at] + lane.size) }
  Spans { items: lanes.flatten(), bounds }
}
