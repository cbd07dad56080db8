import /src/testing/helpers { errors_in }
import /src/testing/sample_logs { Folder }

// A Python exception. `bare` was never raised, and so has no traceback.
type Raised =
  | bare
  | traced(Folder)
  | chained(Folder)
  | quoting(Folder)
  | group(is_traced: Bool, members: List<Raised>)

fn traceback_in(folder: Str, exception: Str) -> Text {
  """
    Traceback (most recent call last):
      File "{folder}/a.py", line 3, in f
        raise E("c.c:1: error: x")
    {exception}
    """
}

// Returns what Python prints for it alone, or for a group, above its members.
fn Raised.text(self) -> Text {
  match self {
    :bare => "TypeError: x"
    :traced(folder) => traceback_in(folder.name, "ValueError: x")
    :chained(folder) => traceback_in("ui", "KeyError: 1")
      + "\n\nThe above exception was the direct cause of the following exception:\n\n"
      + traceback_in(folder.name, "ValueError: x")
    :quoting(folder) => traceback_in(folder.name, "OSError: cc failed\nb.c:1:1: error: x")
    :group(is_traced, members) => {
      exception = "ExceptionGroup: x ({members.size.with_noun("sub-exception", "sub-exceptions")})"
      if is_traced { "Exception Group " + traceback_in("all", exception) } else { exception }
    }
  }
}

fn Raised.printed(self, margin: Str) -> List<Text> {
  var log = @text().split('\n').map(line => "{margin}| {line}")
  if margin == "  " {
    log[0] = log[0].replace("| Exception Group", "+ Exception Group")
  }

  :group(_, members) = self else return log
  for at, member in members {
    log.push(
      "{margin}{if at == 0 { "+-" } else { "  " }}+---------------- {at + 1} ----------------"
    )
    log.append(member.printed("{margin}  "))
  }

  if members.last() is some(last) and last is not :group(_, _) {
    log.push("{margin}  +------------------------------------")
  }

  log
}

fn Raised.errors(self) -> List<Text> {
  :group(_, members) = self else return errors_in([@text()])
  inner = members.flat_map(member => member.errors())
  if inner.is_empty() { errors_in([@text()]) } else { inner }
}

test "a group's inner tracebacks are read as they'd be alone, and its own only without any" (
  groups: List<(Bool, List<Raised>)>,
) {
  raised = groups.map(((is_traced, members)) => Raised.group(is_traced, members))
  expect errors_in([raised.flat_map(group => group.printed("  ")).join("\n")])
    == raised.flat_map(group => group.errors())
}

test "a group that was cut off doesn't take the next one's members" {
  (cut_off, next) = (Raised.group(true, []), Raised.group(false, [:traced(:db)]))
  expect errors_in([(cut_off.printed("  ") + next.printed("  ")).join("\n")])
    == cut_off.errors() + next.errors()
}

// Python 3.11 prints them so, and another job's line looks the same.
test "a message's later lines may have no margin" {
  group = Raised.group(true, [:bare, :traced(:net)])
  expect errors_in([
    group.printed("  ")
      .join("\n")
      .replace("Group: x", "Group: x\nmore")
      .replace("Error: x", "Error: x\nmore"),
  ]) == group.errors()
}
