// Writes the report on a finished package.
import ./job { Job }
import ./marks { Mark }
import ./progress { Progress }
import ./removal { Usage }
import ./survey { Survey }
import ./syntax { NodeId, Package }

pub data Report {
  job: read Job,
  package: read Package,
  survey: read Survey,
  progress: read Progress,
  left: read Map<NodeId, Text>,  // why the last round left each call alone
}

// Returns a line for each call that's left, then one for each ruled-out branch that's kept, and
// then one for each wrapper.
pub fn Report.lines(self) -> List<Text> {
  // Each call that's left has its line.
  claim every call: NodeId {
    if @survey.is_call_to_wrapper(@package, call) { result.has(@explanation(call)) }
  }

  // So does each branch that's marked as ruled out.
  claim @are_all_warned_of(result)

  @survey.calls(@package).map(call => @explanation(call)) + @warnings() + @summaries()
}

fn Report.explanation(self, call: NodeId) -> Text {
  position = @package.position(call.file, call.start)
  "{position}: left a call to {@survey.name_called(@package, call)}: {@left[call]}"
}

// Returns the line for a mark, if it says that a ruled-out branch was kept.
fn Report.warning(self, file: Size, mark: Mark) -> Text? {
  :ruled_out(wrapper, reason) = mark.note else return none
  "{@package.position(file, mark.offset)}: kept a ruled-out branch of {wrapper}: {reason}"
}

fn Report.warnings(self) -> List<Text> {
  claim @are_all_warned_of(result)

  var lines = List<Text>()
  for file, marks in @package.marks { lines.append(marks.filter_map(mark => @warning(file, mark))) }
  lines
}

spec fn Report.are_all_warned_of(self, lines: [Text]) -> Bool {
  every file in 0..@package.marks.size {
    every mark in @package.marks[file] {
      if mark.note is :ruled_out(..) { @warning(file, mark) is some(line) and lines.has(line) }
    }
  }
}

// Returns a line for each wrapper.
fn Report.summaries(self) -> List<Text> {
  usage = Usage.of(@package)
  var endings = Map<Text, Text>()
  for function, wrapper in @survey.wrappers {
    reason = removal.reason_to_keep(@package, usage, @job.unchecked, function)
      else panic("it would be gone")
    endings[wrapper.name] = "kept it: {reason}"
  }

  var lines = List<Text>()
  for name in @job.names {
    calls = (@progress.expanded.get(name) else 0).with_noun("call", "calls")
    folded = @progress.folded.get(name).map(count => " ({count.with_commas()} folded)") else ""
    lines.push("{name}: expanded {calls}{folded}, and {endings.get(name) else "removed it"}")
  }

  lines
}
