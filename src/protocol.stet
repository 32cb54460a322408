// The words on the wire: how a line is read as a request, and how replies are written.
import ./fleet { Outline }
import ./pose { Pose }

pub type Request = fleet | status

// An unknown command ends the connection, since the client may be speaking some other protocol.
pub type BadLine = unknown_command | usage(Text)

table Verb | form: Str {
  fleet    | "fleet"
  status   | "status"
}

pub fn parse(line: Str) -> Request fails BadLine {
  words = line.words().list()
  verb = Verb.from_name(words.first() else "") else fail BadLine.unknown_command
  parse_words(words) else fail BadLine.usage(verb.form)
}

fn parse_words(words: [Str]) -> Request? {
  match words {
    ["fleet"] => :fleet
    ["status"] => :status
    else => none
  }
}

pub fn describe_fleet(outlines: [Outline]) -> Text {
  outlines
    .map(outline => "{outline.name}={outline.doors.map(door => door.name).join(",")}")
    .join(" ")
}

pub fn describe_pose(pose: Pose) -> Text {
  slope = pose.slope_percent().to_fixed(2)
  "swing={pose.swing} reach={pose.reach} height={pose.height} slope={slope}"
}
