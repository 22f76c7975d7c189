// The text of a report, a list or a plan, for tests that don't go through main.
import ./addresses
import ./layout { Layout }
import ./list_report
import ./plan { Plan, Request }
import ./plan_report
import ./report
import ./survey { Survey }
import ./tree { Tree }
import ./walk

pub fn report_of<T: Tree>(tree: T, surveyed: Survey, layout: Layout, path: Str = "/") -> Text {
  focus = addresses.at_path(tree, surveyed, path)
  captured(add => report.write(tree, surveyed, focus, layout, add))
}

pub fn list_of<T: Tree>(tree: T, surveyed: Survey, path: Str, kept: [u32], top: Size) -> Text {
  focus = addresses.at_path(tree, surveyed, path)
  layout = Layout { depth: 0, top, in_bytes: true }
  captured(add => list_report.write(tree, surveyed, focus, kept, layout, add))
}

// This walks the tree itself, since a plan needs the hauls as well as their survey.
pub fn plan_of<T: Tree>(
  tree: T,
  deleted: [Text],
  kept: [Text],
  top: Size,
  depth: Size = 1,
) -> Text {
  request = Request { deleted, kept, depth }
  hauls = walk.walk(tree, 1, request.scope())
  surveyed = Survey.new(hauls)
  planned = Plan.new(hauls, surveyed, request.choice(tree, surveyed))
  layout = Layout { depth, top, in_bytes: false }
  captured(add => plan_report.write(tree, surveyed, planned, layout, add))
}

fn captured(write: fn(fn([u8]))) -> Text {
  var output = List<u8>()
  write(bytes => output.extend(bytes))
  output.into_text_lossy()
}
