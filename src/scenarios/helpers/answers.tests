// What the commands are expected to say.
import server/scenarios { CommandResult }

pub fn refusal(reason: Str) -> CommandResult {
  CommandResult { exit_code: 1, stderr: "ferry: {reason}\n" }
}

pub fn rejection(problem: Str) -> CommandResult {
  CommandResult { exit_code: 1, stderr: "ferry: {problem}\nferry: the timetable was turned away\n" }
}

pub const clash = "bad is in two places at once: N1 (Aith to Brae, 2027-03-01 23:30-00:40+1, at sailings/out.csv:2) and M1 (Brae to Aith, 2027-03-02 00:30-01:30, at sailings/back.csv:2)"

// The lines for a change from one of those timetables to another.
pub fn boat_change(was: Str, now: Str) -> Text {
  "changed N1, Aith to Brae: 2027-03-01 23:30-00:40+1, {was}; now 23:30-00:40+1, {now}\n"
    + "changed M1, Brae to Aith: 2027-03-02 07:00-08:00, {was}; now 07:00-08:00, {now}\n"
}

pub const two_changed = "0 cancelled, 2 changed, 0 added, 0 unchanged\n"

pub fn lacks_approval(lines: Str) -> CommandResult {
  advice = """
    ferry: nothing was published, since each line above needs approval
    ferry: add them to a file and give it with --approved FILE, or use --approve-all
    """
  CommandResult { exit_code: 1, stderr: "{lines}{advice}\n" }
}

pub fn damage_report(problem: Str) -> CommandResult {
  refusal(
    [
      "in the live timetable, {problem}",
      "the live timetable, 000001, is damaged and can't be compared",
      "to replace it without a comparison, publish with --approve-all",
    ].join("\nferry: ")
  )
}
