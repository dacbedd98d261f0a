// The grid of gains, indexed by column, row and preview level.
//
// A pixel's gain is interpolated between the eight nodes around it. Pixels on the two sides of an
// edge have different levels, so they read different nodes, unless the grid has very few planes.

import ./axis { Between, NodeCount }
import ./light { LogLight, mix }

// How many nodes there are along each axis. A plane is all of the nodes for one preview level.
pub data Shape { columns: NodeCount, rows: NodeCount, planes: NodeCount }

pub fn Shape.plane_size(self) -> Size { @columns * @rows }
pub fn Shape.node_count(self) -> Size { @plane_size() * @planes }

pub inline fn Shape.index(self, column: Int, row: Int, plane: Int) -> Int {
  (plane * @rows + row) * @columns + column
}

// A plane's gains differ far less than a picture's do, so each node needs only a byte. The
// logarithm of its gain is `base + step * byte`.
pub data Scale { base: LogLight, step: u8 }

pub data Grid { shape: Shape, scales: List<Scale>, nodes: List<u8> }
  where scales.size == shape.planes and nodes.size == shape.node_count()

// Rounds the logarithms of the nodes' gains, which are in the order of `Shape.index`.
pub fn quantize(shape: Shape, logs: [LogLight]) -> Grid {
  require logs.size == shape.node_count()

  var scales = List<Scale>(), nodes = List<u8>()
  for plane in logs.chunks(shape.plane_size()) {
    var base = plane[0], top = plane[0]
    for log in plane { (base, top) = (min(base, log), max(top, log)) }

    // The largest step reaches over 254 of a float's 255 stops, and the last one is cut off.
    step = Int(top - base).ceil_div(255).clamp(1, 255)
    scales.push(Scale { base, step: u8(step) })
    for log in plane {
      nodes.push(u8(min((Int(log - base) + step / 2) / step, 255)))
    }
  }

  Grid { shape, scales, nodes }
}

// Gives all of a plane's nodes one gain. With a step of 0, each is the base whatever its byte is.
pub fn Grid.fill_plane(edit self, plane: Size, log: LogLight) {
  claim @shape == old @shape

  @scales[plane] = Scale { base: log, step: 0 }
}

// The logarithm of each node's gain, in the order of `Shape.index`.
pub fn Grid.logs(self) -> List<F32> {
  claim result.size == @shape.node_count()

  var logs = List<F32>()
  for plane, scale in @scales {
    invariant logs.size == plane * @shape.plane_size()

    for node in @nodes.chunk(plane, @shape.plane_size()) {
      logs.push(F32(Int(scale.base) + Int(scale.step) * Int(node)))
    }
  }

  logs
}

// The logarithm of the gain for each preview level, at one position.
pub type GainTable = [F32; 256]

// A grid that's been interpolated along its levels ahead of time, so that a pixel can look its own
// level up.
pub type GainTables {
  pub readonly columns: NodeCount,
  pub readonly rows: NodeCount,
  tables: List<GainTable>,
} where tables.size == columns * rows

// `weight` is the share of each gain to apply, from 0 to 1.
pub fn Grid.tables(self, weight: F32) -> GainTables {
  claim never panics
  claim result.columns == @shape.columns and result.rows == @shape.rows

  logs = @logs()
  levels = axis.places(256, @shape.planes)
  size = @shape.plane_size()
  var tables = List.filled(size, [F32(0); 256])
  for position in 0..size {
    for level, at in levels {
      log = mix(logs[at.low * size + position], logs[at.high * size + position], at.share)
      tables[position][level] = mix(F32(light.log_of_one), log, weight)
    }
  }

  GainTables { columns: @shape.columns, rows: @shape.rows, tables }
}

// Returns a table for each column, for a row of pixels.
pub simd fn GainTables.for_row(self, at: Between) -> List<GainTable> {
  proved require at.is_among(@rows)

  claim never panics
  claim result.size == @columns

  var blended = copy @tables.chunk(at.low, @columns)
  for column, below in @tables.chunk(at.high, @columns) {
    edit above = blended[column]
    for level in 0..256 { above[level] = mix(above[level], below[level], at.share) }
  }

  blended
}

// Returns the factor that brightens a pixel, given its row's tables.
pub inline fn gain(row_tables: [GainTable], at: Between, level: u8) -> F32 {
  log = mix(row_tables[at.low][level], row_tables[at.high][level], at.share)
  light.from_log(light.nearest_log(log))
}
