// Everything that's pasted or typed to describe a network, and the plan that it makes.
import ../rules/network {
  Antenna, LayerKey, Network, OutsideAntenna, has_unique_names, ids_by_name, name_key,
}
import ../rules/plan { Plan }
import ../rules/pool { Pool, parse_span, parse_spans, write_spans }
import ./antenna_table { TableFindings }
import ./columns { usual_header }
import ./lines { comments }
import ./list_rows { ListFindings }
import ./neighbor_lists

pub const degrees_caution = "These positions look like degrees, but “x” and “y” are read as meters, so reuse distances mean nothing. Head them “longitude” and “latitude”."

// `kept` has the outside antennas' names, which needn't be asked about again. `layer_order` is the
// network's, which the texts can't hold.
pub data Draft {
  antennas: Text,
  neighbors: Text,
  range: Text,
  reserved: Text,
  kept: List<Text> = [],
  layer_order: List<LayerKey> = [],
}

// What a draft's two texts come to. `network` has whatever could be read, with every unknown name
// as an outside antenna.
pub data Reading {
  network: Network,
  table_findings: TableFindings,
  list_findings: ListFindings,
  comments: List<Text>,
}

pub fn Draft.blank(pool: Pool) -> Draft {
  Draft {
    antennas: "",
    neighbors: "",
    range: pool.range.written(),
    reserved: write_spans(pool.reserved),
  }
}

pub fn Draft.of(plan: Plan) -> Draft {
  Draft {
    ..Draft.blank(plan.pool),
    antennas: antenna_table.write(plan.network.antennas, plan.network.units),
    neighbors: neighbor_lists.write(plan.network),
    kept: plan.network.outside.map(antenna => antenna.name),
    layer_order: plan.network.layer_order,
  }
}

pub fn Draft.pool(self) -> Pool? {
  Pool { range: try parse_span(@range), reserved: try parse_spans(@reserved) }
}

pub fn read(
  antennas_text: Str,
  neighbors_text: Str,
  kept: [Text] = [],
  layer_order: [LayerKey] = [],
) -> Reading {
  claim has_unique_names(result.network.antennas)

  var table = antenna_table.read(antennas_text)
  skipped = comments(antennas_text) + comments(neighbors_text)

  // Even linking a crowded tower's antennas would stall the page, so no network is made of them.
  if table.findings.has_crowded_tower {
    return Reading {
      network: Network(table.units, [], [], layer_order: layer_order),
      table_findings: table.findings,
      list_findings: ListFindings {},
      comments: skipped,
    }
  }

  found = neighbor_lists.read(neighbors_text, ids_by_name(table.antennas), kept)
  for id in 0..table.antennas.size { table.antennas[id].listed = found.lists[id] }
  outside = List.filled_by(found.outside.size, at => OutsideAntenna {
    name: found.outside[at],
    listed: found.lists[table.antennas.size + at],
  })

  Reading {
    network: Network(table.units, take table.antennas, outside, layer_order: layer_order),
    table_findings: table.findings,
    list_findings: found.findings,
    comments: skipped,
  }
}

// Whether a plan may be made of it. Only the user can say to keep the unknown names, which may be
// typing slips, or to leave out a line.
pub fn Reading.is_usable(self, keeps_unknown_names: Bool, skips_ownerless: Bool = false) -> Bool {
  not @network.antennas.is_empty()
    and @table_findings.problems.is_empty()
    and @list_findings.problems.is_empty()
    and (@list_findings.unknown_names.is_empty() or keeps_unknown_names)
    and (@list_findings.ownerless.is_empty() or skips_ownerless)
}

// How many antennas have another code than they had in `earlier`, where one that's new had none.
pub fn Reading.recoded_count(self, earlier: [Antenna]) -> Int {
  codes = Map.of(earlier, antenna => (name_key(antenna.name), antenna.code))
  @network.antennas.count(antenna => antenna.code != (codes.get(name_key(antenna.name)) else none))
}

// Things that don't stop a draft from being used, but may mean that it isn't what was meant.
pub fn Reading.cautions(self, pool: Pool?) -> List<Text> {
  var cautions = List<Text>()
  if @table_findings.lacks_header {
    cautions.push("With no header, the columns are read as {usual_header.join(", ")}.")
  }

  if @network.may_be_misread_degrees() { cautions.push(degrees_caution) }
  if @list_findings.header is some(header) {
    cautions.push("The neighbor lists begin with “{header}”, which is taken for headings.")
  }

  if not @list_findings.unused_columns.is_empty() {
    cautions.push(
      "These columns of the neighbor lists aren't used: {@list_findings.unused_columns.join(", ")}."
    )
  }

  if @comments.first() is some(first) {
    cautions.push(
      "{@comments.size.with_noun("line is", "lines are")} skipped for beginning with #, such as “{first}”."
    )
  }

  if not @table_findings.unused_columns.is_empty() {
    cautions.push("These columns aren't used: {@table_findings.unused_columns.join(", ")}.")
  }

  if not @network.antennas.is_empty() and @network.antennas.all(antenna => antenna.code is none) {
    cautions.push("No antenna has a code. If some should, head their column “code” or “pci”.")
  }

  alone = @network.neighbors[..@network.antennas.size].count(around => around.is_empty())
  if alone > 0 {
    cautions.push(
      "{alone.with_noun("antenna has", "antennas have")} no neighbors, so no conflict can be found there."
    )
  }

  range = pool?.range else return cautions
  outside = @network.antennas.count(antenna => antenna.code is some(code) and not range.has(code))
  if outside > 0 {
    cautions.push(
      "{outside.with_noun("antenna has", "antennas have")} a code outside {range.written()}."
    )
  }

  cautions
}
