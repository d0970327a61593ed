// every-state STORY
//
// Reads a story, explores every state that it can reach, and reports on its continuity claims.
import cli
import io
import system
import ./bdd { MaxNodes }
import ./dead_scenes { Fate }
import ./findings { Findings, Verdict }
import ./order { Ordering }
import ./parse
import ./report
import ./space
import ./story { Story }
import ./trims
import ./verdicts

// Checks a story's continuity claims in every state that it can reach, and prints a shortest
// sequence of scenes for each one that's broken. The story is a file, or - for standard input.
data Options {
  story: cli.FileOrDash,
  max_nodes: MaxNodes = 16_000_000,  // the bound on the node pool, at 36 bytes a node
  order: Ordering = :auto,           // how to order the flags and counters in the diagrams
  no_count: Bool,                    // give the verdicts, and don't count the states
  dead_scenes: Bool,                 // also list the scenes that no playthrough can begin
  fold: Bool,                        // gather the plays of a repeated scene onto one line
}

Options is cli.Cli {
  story as "STORY",
  max_nodes as "--max-nodes N",
  order as "--order",
  no_count as "--no-count",
  dead_scenes as "--dead-scenes",
  fold as "--fold"
}

const bad_input: u8 = 2
const output_lost: u8 = 4

fn main() -> u8 {
  options = cli.read<Options>("every-state") catch e { return cli.report(e) }
  file = io.reader_or_stdin(options.story.path()).read_all() catch e {
    return io.report(bad_input, "every-state: {e}")
  }

  story = parse.parse(file) catch mistake {
    message = system.unquoted_line("{options.story.text()}:{mistake.line}: {mistake.message}")
    return io.report(bad_input, "{message}")
  }

  // Only the order that's worked out has stages.
  trimmed = if options.order is :auto { trims.trim(story, options.max_nodes) } else { story }
  check(trimmed, options) catch e {
    io.report(output_lost, "every-state: the report is incomplete: {e}")
  }
}

// Each part of the report is written as soon as it's known, since the count can take far longer.
fn check(story: Story, options: Options) -> u8 {
  // The verdicts that are reported, and that decide the exit code, are those of this story.
  claim before report.verdict_lines(_, shown, _) { are_judged(story, shown) }
  claim before report.exit_code(findings, _) { are_judged(story, findings.verdicts) }
  claim if succeeds { report.exit_code returned result }

  // So are the scenes' fates. The verdicts don't wait for those, and they don't wait for the count.
  claim before report.scene_lines(_, shown) { are_fates_judged(story, shown) }
  claim before report.exit_code(_, shown) {
    if options.dead_scenes { are_fates_judged(story, shown) } else { shown.size == 0 }
  }

  claim before dead_scenes.judge(_, _, _, _) { io.write_stdout returned _ }
  claim before Findings.with_count(_, _, _, _) {
    io.write_stdout returned _ and (not options.dead_scenes or report.scene_lines called)
  }

  // Every pool has the bound that was asked for.
  claim before bdd.Pool.new(bound) { bound == options.max_nodes }

  // With --no-count, the states are never counted, and only explored to judge claims and scenes.
  claim if options.no_count { space.Space.state_count never called }
  claim if options.no_count { Findings.with_count never called }
  claim before space.explore(_, _, _, _) {
    not options.no_count
      or io.write_stdout never called
      or (options.dead_scenes and report.scene_lines never called)
  }

  var findings = Findings { verdicts: [] }, fates: List<Fate>? = none
  if not options.no_count or options.dead_scenes or not story.claims.is_empty() {
    order = options.order.of(story)
    findings = verdicts.judge(
      story,
      order,
      options.max_nodes,
      wants_count: not options.no_count,
      is_folded: options.fold,
    )
    io.write_stdout(report.verdict_lines(story, findings.verdicts, options.fold))
    if options.dead_scenes {
      found = dead_scenes.judge(story, order, options.max_nodes)
      io.write_stdout(report.scene_lines(story, found))
      fates = found
    }

    if not options.no_count {
      findings = findings.with_count(story, order, options.max_nodes)
    }
  }

  io.write_stdout(report.summary(findings, fates))
  report.exit_code(findings, fates else [])
}

spec fn are_judged(story: Story, shown: [Verdict]) -> Bool {
  (story.claims.size == 0 and shown.size == 0) or any verdicts.judge(judged) returned judgment {
    identical(judged, story) and judgment.verdicts == shown
  }
}

spec fn are_fates_judged(story: Story, shown: [Fate]) -> Bool {
  any dead_scenes.judge(judged) returned fates { identical(judged, story) and fates == shown }
}
