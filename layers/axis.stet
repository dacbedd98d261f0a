// One axis of a coarse grid. Its nodes are evenly spaced, from the first position to the last.

// Where a position falls: `share` of the way from the node `low` to the node `high`.
pub data Between { low: u8, high: u8, share: F32 }

pub type NodeCount = Int where 1 <= it <= 256

pub spec fn Between.is_among(self, nodes: Int) -> Bool { @low < nodes and @high < nodes }

// Returns the place of each position in 0..length.
pub fn places(length: Size, nodes: NodeCount) -> List<Between> {
  claim result.size == length
  claim every at in result { at.is_among(nodes) }

  last = max(length - 1, 1)
  List.filled_by(length, position => {
    scaled = position * (nodes - 1)
    low = scaled / last
    Between {
      low: u8(low),
      high: u8(min(low + 1, nodes - 1)),
      share: F32(scaled % last) / F32(last),
    }
  })
}

// The two nodes, each with its weight.
pub inline fn Between.weights(self) -> [(Int, F32); 2] {
  [(Int(@low), 1.0 - @share), (Int(@high), @share)]
}

test "the first and last positions fall on the first and last nodes" {
  expect places(5, 3).map(at => (Int(at.low), Int(at.high), F64(at.share)))
    == [(0, 1, 0.0), (0, 1, 0.5), (1, 2, 0.0), (1, 2, 0.5), (2, 2, 0.0)]
}

test "one node or one position needs no interpolation" {
  expect places(3, 1).all(at => at == Between { low: 0, high: 0, share: 0.0 })
  expect places(1, 4) == [Between { low: 0, high: 1, share: 0.0 }]
}
