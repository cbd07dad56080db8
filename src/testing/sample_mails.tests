// Writes a report's headers in the ways that bots and mail programs do, and says from NOTES.md's
// words which reports are one build.
import ./small_numbers { Few }

pub type Bot = linux | windows

pub table Subject | text: Str            | has_build_number: Bool {
  core_1          | "core #1 failed"     | true
  core_12         | "core #12 failed"    | true
  web_1           | "web #1 failed"      | true
  labeled         | "CI: core #1 failed" | true
  spelled_out     | "[core] Build 1."    | true
  build_of_change | "PR #1: core#1"      | true
  change          | "PR #1 failed"       | false
  commit          | "Add a cache (#1)"   | false
  other_number    | "core 1 failed"      | false
  count           | "build: 1 failed"    | false
  blank           | ""                   | false
}

pub table Mark | text: Str {
  original     | ""
  reply        | "Re: "
  forward      | "Fwd: RE:FW: "
}

// None of these changes what a header says.
pub type Spelling = plain | folded | encoded | shouted

pub data Envelope {
  build_id: Few?,
  bot: Bot,
  mark: Mark,
  subject: Subject,
  message_id: Few?,
  spelling: Spelling,
}

pub fn Envelope.subject_text(self) -> Text { "{@mark.text}{@subject.text}".trim() }

fn Envelope.field(self, name: Str, value: Str) -> Text {
  match @spelling {
    :plain | :encoded => "{name}: {value}"
    :folded => "{name}:\n {value.replace(" ", " \n\t")} "
    :shouted => "{name.upper_ascii()}: {value}"
  }
}

pub fn Envelope.headers(self) -> List<Text> {
  address = "{@bot.name}@example.com"
  sender = match @spelling {
    :plain => address
    :folded => "Build Bot <{address}>"
    :encoded => "=?utf-8?Q?B=C3=B6t?= <{address}>"
    :shouted => address.upper_ascii()
  }

  words = @subject_text()
  subject = if @spelling is :encoded and not words.is_empty() {
    "=?utf-8?Q?{words.replace(" ", "_").replace("#", "=23")}?="
  } else {
    words
  }

  var lines: List<Text> = [@field("From", sender), @field("Subject", subject)]
  if @build_id is some(id) { lines.push(@field("X-Build-Id", "run {id}")) }
  if @message_id is some(id) { lines.push(@field("Message-ID", "<{id}@example.com>")) }
  lines
}

// Whether two reports, at different positions in an archive, are about one build.
pub fn Envelope.is_same_build(self, other: Envelope) -> Bool {
  if @build_id is not none or other.build_id is not none { return @build_id == other.build_id }
  if @subject.has_build_number or other.subject.has_build_number {
    return @bot == other.bot and @subject == other.subject
  }

  @message_id is not none and @message_id == other.message_id
}
