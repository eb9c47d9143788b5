// The antennas that the tests of neighbor lists and of handover tables name.
import ../rules/network { AntennaId }
import ./lines { Problem }

pub const ids: Map<Text, AntennaId> =
  Map.of_pairs([("a", 0), ("b", 1), ("old mill", 2), ("310:7", 3)])

// No name here has a space, so spaces can separate them.
pub const short_ids: Map<Text, AntennaId> = Map.of_pairs([("old", 0), ("mill", 1), ("310:7", 2)])

pub fn lines_of(problems: [Problem]) -> List<Size> { problems.map(problem => problem.line) }
