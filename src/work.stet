// What the planner saves, and how it's laid out in a file: a heading, the work and a checksum.
import bytes { Bytes }
import crc
import ./plan { Plan }
import ./report { Report }

pub const heading = "Who Covers the Town\n"
const checksum_size = 4

// The report is saved too, since running a busy county's trial again would take seconds.
pub data Trial { plan: Plan, report: Report }

pub data Work { seed: Int, plan: Plan, trials: List<Trial> }
pub Work is Bytes { is_saved = true }

pub table Flaw | message: LogLine {
  other_kind   | "it isn't a saved county"
  damaged      | "it's cut short or damaged"
  impossible   | "it doesn't hold a possible county"
}

fn sealed(body: [u8]) -> List<u8> {
  var contents = concat([heading, body])
  contents.put_be32(crc.crc32(0, body))
  contents
}

pub fn Work.encode(self) -> List<u8> { sealed(bytes.encode(self)) }

pub fn Work.decode(contents: [u8]) -> Work {
  rest = contents.strip_prefix(heading) else fail Flaw.other_kind
  body = rest.slice(0, rest.size - checksum_size) else fail Flaw.damaged
  if rest.be32(body.size) != crc.crc32(0, body) { fail Flaw.damaged }

  saved = bytes.try_decode<Work>(body) else fail Flaw.impossible
  if not saved.trials.all(trial => trial.report.is_possible_year()) { fail Flaw.impossible }
  saved
}
