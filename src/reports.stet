// What the digest needs to know about one email.
import ./errors { Block }

// Two reports are about the same build if these are equal.
pub type BuildId =
  | declared(Text)                         // the X-Build-Id header
  | numbered(sender: Text, subject: Text)  // a subject that has a build number
  | message(Text)                          // the Message-ID header
  | position(Int)                          // there's nothing else, so it's a build of its own

// How a report is shown. `number` counts from 1, in the order that the reports were read.
pub data Label { number: Int, subject: Text, sent_at: Moment? }

// `problems` says why some of the report couldn't be read, and so why `blocks` may lack an error.
pub data Report { build: BuildId, label: Label, blocks: List<Block>, problems: List<Text> = [] }

// Reports are in order of their dates, and those without one come last. The archive's order
// breaks ties.
pub fn Label.is_before(self, other: Label) -> Bool {
  claim if @sent_at is some(mine) and other.sent_at is some(theirs) {
    (mine >= theirs or result) and (mine <= theirs or not result)
  }

  match (@sent_at, other.sent_at) {
    (some(mine), some(theirs)) if mine != theirs => mine < theirs
    (some(_), none) => true
    (none, some(_)) => false
    else => @number < other.number
  }
}
