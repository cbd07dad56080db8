// What the digest needs to know about one email.
import time
import ./blocks { Block }

// Two reports are about the same build if these are equal.
pub type BuildId =
  | declared(Text)                         // the X-Build-Id header
  | numbered(sender: Text, subject: Text)  // a subject that has a build number
  | message(Text)                          // the Message-ID header
  | position(Int)                          // there's nothing else, so it's a build of its own

// What a report's headers say about its build.
pub data Clues {
  declared_id: Text?,
  sender: Text,
  numbered_subject: Text?,  // none if the subject has no build number
  message_id: Text?,
  position: Int,
}

pub fn Clues.build(self) -> BuildId {
  if @declared_id is some(id) { return :declared(id) }

  // Numbers repeat from job to job, and from bot to bot, so the number alone isn't enough.
  if @numbered_subject is some(subject) { return :numbered(@sender, subject) }
  if @message_id is some(id) { :message(id) } else { :position(@position) }
}

pub proof fn which_reports_are_one_build(a: Clues, b: Clues) {
  require a.position != b.position

  // The best clue that either report has decides.
  claim (a.build() == b.build())
    == if a.declared_id is not none or b.declared_id is not none {
      a.declared_id == b.declared_id
    } else if a.numbered_subject is not none or b.numbered_subject is not none {
      a.sender == b.sender and a.numbered_subject == b.numbered_subject
    } else {
      a.message_id is not none and a.message_id == b.message_id
    }

  // Reading a report twice never adds a build, if anything at all identifies it.
  claim if a.declared_id is not none or a.numbered_subject is not none or a.message_id is not none {
    Clues { ..a, position: b.position }.build() == a.build()
  }
}

pub fn date_text(moment: Moment) -> Text {
  clock = time.time_of_day(moment)
  "{time.date(moment)} {clock.hour.zero_pad(2)}:{clock.minute.zero_pad(2)} UTC"
}

// How a report is shown. `number` counts from 1, in the order that the reports were read.
pub data Label { number: Int, subject: Text, sent_at: Moment? }

// `problems` says why some of the report couldn't be read, and so why `blocks` may lack an error.
pub data Report { build: BuildId, label: Label, blocks: List<Block>, problems: List<Text> = [] }

// Reports are in order of their dates, and those without one come last. The archive's order
// breaks ties.
pub fn Label.is_before(self, other: Label) -> Bool {
  claim if @sent_at is some(mine) and other.sent_at is some(theirs) {
    (mine >= theirs or result) and (mine <= theirs or not result)
  }

  claim if (@sent_at is none) != (other.sent_at is none) { result == (other.sent_at is none) }
  claim if @sent_at == other.sent_at { result == (@number < other.number) }

  match (@sent_at, other.sent_at) {
    (some(mine), some(theirs)) if mine != theirs => mine < theirs
    (some(_), none) => true
    (none, some(_)) => false
    else => @number < other.number
  }
}
