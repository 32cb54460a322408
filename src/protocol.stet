// The words on the wire: how a line is read as a request, and how replies are written.
import ./pose { Pose }

pub type Request = status

// An unknown command ends the connection, since the client may be speaking some other protocol.
pub type BadLine = unknown_command | usage(Text)

pub fn parse(line: Str) -> Request fails BadLine {
  words = line.words().list()
  match words.first() else "" {
    "status" => if words.size == 1 { :status } else { fail BadLine.usage("status") }
    else => fail BadLine.unknown_command
  }
}

pub fn describe_pose(pose: Pose) -> Text {
  slope = pose.slope_percent().to_fixed(2)
  "swing={pose.swing} reach={pose.reach} height={pose.height} slope={slope}"
}
