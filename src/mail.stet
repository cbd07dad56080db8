// Turns one email of the archive into a report.
import zone
import extra/mbox
import extra/mime
import ./blocks { Block }
import ./extract { Extractor }
import ./html_text
import ./reports { Clues, Label, Report }

const limits = mime.Limits {}
const word_ends = ascii_set(" \t[](),:#")

// A number after one of these words names a change, which may be built many times.
const change_words: List<Text> = [
  "pr", "mr", "request", "issue", "bug", "change", "ref", "refs", "fix", "fixes", "fixed", "fixing",
  "close", "closes", "closed", "closing", "resolve", "resolves", "resolved", "resolving",
  "implement", "implements", "implemented", "implementing",
]

fn words_of(text: Str) -> List<Str> { text.split_in(word_ends).filter(word => not word.is_empty()) }

fn is_number(word: Str) -> Bool { word.trim_suffix(".").to_u64() is not none }

// Whether this has a `#12` that isn't a change's.
fn has_marked_number(subject: Str) -> Bool {
  // In a commit's title, `(#12)` is its pull request.
  pieces = subject.replace("(#", " pr #").split('#').map(piece => words_of(piece))
  any at in 1..pieces.size {
    pieces[at].first() is some(next)
      and is_number(next)
      and not (pieces[at - 1].last() is some(previous) and change_words.has(Text(previous)))
  }
}

// Whether this has a `build 12`. After punctuation, as in `build: 2 tests failed`, it's a count.
fn has_bare_number(subject: Str) -> Bool {
  words = subject.words().list()
  any at in 1..words.size {
    is_number(words[at].cut_in(word_ends).0) and words[at - 1].split_in(word_ends).last() == "build"
  }
}

fn has_build_number(subject: Str) -> Bool {
  lowered = subject.lower_ascii()
  has_marked_number(lowered) or has_bare_number(lowered)
}

fn without_reply_marks(subject: Str) -> Str {
  var rest = subject
  while rest.cut(':') is (mark, some(after)) and mark.lower_ascii()[..] is "re" | "fw" | "fwd" {
    rest = after.trim_start()
  }

  rest
}

// Returns a header's value with single spaces, however it was folded, or none if it's blank.
fn header(headers: mime.Headers, name: Str) -> Text? {
  value = (try headers.get_text(name)).words().list().join(" ")
  if value.is_empty() { none } else { value }
}

fn clues(headers: mime.Headers, label: Label) -> Clues {
  senders = mime.parse_mailboxes_lossy(headers.get("from") else [])
  is_numbered = has_build_number(label.subject)
  Clues {
    declared_id: header(headers, "x-build-id"),
    sender: senders.map(mailbox => mailbox.address.lower_ascii()).join(","),
    numbered_subject: if is_numbered { Text(without_reply_marks(label.subject)) } else { none },
    message_id: header(headers, "message-id"),
    position: label.number,
  }
}

fn sent_at(headers: mime.Headers) -> Moment? {
  (try zone.parse_email_date(try header(headers, "date"))).moment()
}

// A bot may label log.txt.gz as text, so this goes by how gzip, zip, bzip2, xz, zstd and 7-Zip
// begin.
fn is_compressed(bytes: [u8]) -> Bool {
  bytes is [0x1f, 0x8b, ..]
    | ['P', 'K', 3, 4, ..]
    | ['B', 'Z', 'h', '1'..='9', '1', 'A', 'Y', ..]
    | [0xfd, '7', 'z', 'X', 'Z', ..]
    | [0x28, 0xb5, 0x2f, 0xfd, ..]
    | ['7', 'z', 0xbc, 0xaf, ..]
}

fn has_type_param(part: mime.Part, name: Str, value: Str) -> Bool {
  part.headers.param_lossy("content-type", name)?.lower_ascii() == value
}

// Undoes RFC 3676's wrapping. A line that ends in a space goes on, and one may have gained a space
// at its start. Quoted lines are left as they are.
fn unflowed(text: Str, deletes_spaces: Bool) -> Text {
  var joined = ""
  for sent in text.lines() {
    line = sent.trim_prefix(" ")
    if line.ends_with(" ") and not sent.starts_with(">") {
      joined.add(if deletes_spaces { line.trim_suffix(" ") } else { line })
    } else {
      joined.add("{line}\n")
    }
  }

  joined
}

// The error blocks of a message's parts, and the reasons why some may have been missed.
data Contents { blocks: List<Block> = [], problems: List<Text> = [] }

fn Contents.add_log(edit self, part: mime.Part, extractor: Extractor) {
  _ = part.decoded_body_strict() catch e { _ = @problems.push_unique("{e.message}") }
  text = part.text_lossy()
  content_type = part.headers.content_type()
  if is_compressed(part.decoded_body_lossy())
      or (text.has(0) and not content_type.starts_with("text/")) {
    name = part.headers.file_name() else content_type
    _ = @problems.push_unique("the attachment {name} isn't text")
  } else if content_type == "text/html" {
    @blocks.append(extractor.blocks(html_text.plain_text(text)))
  } else if has_type_param(part, "format", "flowed") {
    @blocks.append(extractor.blocks(unflowed(text, has_type_param(part, "delsp", "yes"))))
  } else {
    @blocks.append(extractor.blocks(text))
  }
}

// Logos and signatures come with many emails, and never hold a log.
fn may_be_log(attachment: mime.Part) -> Bool {
  content_type = attachment.headers.content_type()
  not content_type.starts_with("image/") and not content_type.ends_with("-signature")
}

// An attached message that has a transfer encoding is left whole by `mime.parse`.
fn Contents.add_encoded_message(edit self, part: mime.Part, depth: Size, extractor: Extractor) {
  if depth >= limits.max_depth {
    _ = @problems.push_unique("{mime.RecoverableError.too_deep}")
    return
  }

  _ = part.decoded_body_strict() catch e { _ = @problems.push_unique("{e.message}") }
  bytes = part.decoded_body_lossy()
  (message, problems) = mime.parse(bytes, limits)
  for problem in problems { _ = @problems.push_unique("{problem}") }
  @add_message(message, depth + 1, extractor)
}

// `depth` is the number of messages that this one is attached to, which `limits` bounds.
fn Contents.add_message(edit self, message: mime.Part, depth: Size, extractor: Extractor) {
  earlier_count = @blocks.size
  plain_parts = message.body_parts("text/plain")
  for part in plain_parts { @add_log(part, extractor) }
  var read_starts = Set.of(plain_parts.map(part => part.start))

  // Some bots' plain version only says to look at the HTML one.
  if @blocks.size == earlier_count {
    for part in message.body_parts("text/html") {
      if read_starts.add(part.start) { @add_log(part, extractor) }
    }
  }

  for attachment in message.attachments() {
    if attachment.parts is [attached_message] {
      @add_message(attached_message, depth + 1, extractor)
    } else if attachment.headers.content_type()[..] is "message/rfc822" | "message/global" {
      @add_encoded_message(attachment, depth, extractor)
    } else if may_be_log(attachment) {
      @add_log(attachment, extractor)
    }
  }
}

// `number` is the message's position among all those that were read, counting from 1.
pub fn read_report(message: mbox.Message, number: Int, extractor: Extractor) -> Report {
  (root, problems) = mime.parse(message.bytes, limits)
  label = Label {
    number,
    subject: header(root.headers, "subject") else "",
    sent_at: sent_at(root.headers) else message.received_at,
  }

  var contents = Contents { problems: problems.map(problem => "{problem}") }
  contents.add_message(root, 0, extractor)
  Report {
    build: clues(root.headers, label).build(),
    label,
    blocks: contents.blocks,
    problems: contents.problems,
  }
}
