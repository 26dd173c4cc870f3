// How the user's commands are started. Nothing else turns text into a command.
import exec
import ./lab { CannotRun }

// How long a run that's being stopped has to clean up, as sort does with its temporary files.
pub const grace = 500ms

// `timeout` is for one run of the pipeline.
pub data Shell { program: Text, timeout: Duration }

pub fn Shell.command(self, script: Str) -> Command { exec.any_program(@program, ["-c", script]) }

// For a script of this program's own, which the user's shell and its startup files mustn't touch.
pub fn system_shell(script: Str) -> Command { exec.any_program("/bin/sh", ["-c", script]) }

// A run isn't over until every process that it started has ended, since one in the background may
// have more to write. Stopping it kills them all, even those that left its process group.
pub fn Shell.group(self) -> exec.ProcessGroup { :tree(@timeout) }

// Has the shell read `script` without running it.
pub fn Shell.check_syntax(self, script: Str) {
  run = exec.run(exec.any_program(@program, ["-n", "-c", script]), timeout: @timeout) catch e {
    fail CannotRun { reason: "{e}" }
  }

  if run.code() != 0 { fail CannotRun { reason: run.error.utf8_lossy().trim() } }
}

// The two ways for a run to fail before it has begun.
pub fn not_a_program() -> CannotRun { CannotRun { reason: "the shell isn't a program" } }

pub fn did_not_start(cause: Str) -> CannotRun {
  CannotRun { reason: "the shell didn't start: {cause}" }
}
