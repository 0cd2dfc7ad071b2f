// What the tests of `grade` share.

import allocgrade { Options, Submission, grade }
import runtime
import tasks

pub const quick = Options { region_size: 1 << 16, requests: 600 }

// Where a promise was broken, in the feedback's words.
pub data Site { trial: Text, subject: Text }

// The three lines that a failure there should get.
pub fn failure_at(site: Site, promise: Str, outcome: Str) -> Text {
  "FAILED in {site.trial}.\nBroken promise: {promise}.\n{site.subject}, {outcome}."
}

// Asks the runtime where some code panics, with no grader involved.
pub fn place_line_for(code: concurrent fn()) -> Text {
  tasks.isolated(f: code) catch _ {
    stop = runtime.last_stop() else panic("it has just stopped")
    return "It panicked at {stop.file}:{stop.line}."
  }

  panic("the code is meant to panic")
}

pub fn feedback_with_place(allocator: Submission, options: Options) -> Text {
  "{grade(allocator, options, runtime.last_stop)}"
}
