// Packs a log into an email, in each of the ways that bots do.
import codec

pub type Carrier =
  | plain_body
  | flowed_body
  | flowed_anywhere
  | html_pre
  | html_breaks
  | html_divs
  | html_spans
  | both_versions
  | html_version_only
  | attached_text
  | attached_bytes
  | attached_html
  | attached_message
  | encoded_message

pub type Encoding = eight_bit | quoted_printable | base64
pub type Charset = utf8 | undeclared | byte_order_mark

pub data Packing { carrier: Carrier, encoding: Encoding, charset: Charset, has_crlf: Bool }

// Its lines are short, so that their soft breaks fall inside markers, paths and characters.
fn quoted_printable(bytes: [u8]) -> Text {
  var text = "", width = 0
  for byte in bytes {
    if byte is '\r' | '\n' or (' ' < byte < 127 and byte != '=') {
      text.push(Ascii(byte))
    } else {
      text.add("={byte.hex(2).upper_ascii()}")
    }

    width = if byte is '\r' | '\n' { 0 } else { width + 1 }
    if width == 13 {
      text.add("=\n")
      width = 0
    }
  }

  text
}

fn Packing.encoded(self, content_type: Str, text: Str) -> Text {
  (name, body) = match @encoding {
    :eight_bit => ("8bit", Text(text))
    :quoted_printable => ("quoted-printable", quoted_printable(text))
    :base64 => ("base64", text.bytes.chunks(57).map(chunk => codec.base64(chunk)).join("\n"))
  }

  "Content-Type: {content_type}\nContent-Transfer-Encoding: {name}\n\n{body}"
}

fn Packing.part(self, content_type: Str, text: Str) -> Text {
  content = if @has_crlf { text.replace("\n", "\r\n") } else { Text(text) }
  match @charset {
    :utf8 => @encoded("{content_type}; charset=UTF-8", content)
    :undeclared => @encoded(content_type, content)
    :byte_order_mark => @encoded(content_type, "\u{feff}{content}")
  }
}

pub fn multipart(kind: Str, parts: [Str]) -> Text {
  body = parts.map(part => "--{kind}\n{part}\n").join("")
  "Content-Type: multipart/{kind}; boundary={kind}\n\n{body}--{kind}--\n"
}

fn page(log: [Text], carrier: Carrier) -> Text {
  lines = log.map(line => line.replace("&", "&amp;").replace("<", "&lt;").replace("\"", "&#34;"))
  body = match carrier {
    :html_breaks => lines.map(line => "{line.replace(" ", "&nbsp;")}<br>\n").join("")
    :html_divs =>
      lines.map(line => "<div>{if line == "" { "<br/>" } else { line }}</div>\n").join("")
    :html_spans => "<pre>{lines.map(line => "<span class=log>{line}</span>\n").join("")}</pre>"
    else => "<pre>\n{lines.join("\n")}</pre>"
  }

  "<html><head><style>a.c:1: error: x</style></head><body><h1>Log</h1>\n{body}</body></html>"
}

// Wraps each line after every word, as RFC 3676 allows. With `deletes_spaces`, each wrap adds a
// space that isn't the log's.
fn flowed(log: [Text], deletes_spaces: Bool) -> Text {
  wrap = if deletes_spaces { " \n" } else { "\n" }
  log
    .map(line => {
      pieces = line.trim_end().split_inclusive(' ')
      pieces
        .map(piece => if piece.starts_with(" ") or piece.starts_with(">") {
          " {piece}"
        } else {
          Text(piece)
        })
        .join(wrap)
    })
    .join("\n")
}

pub fn Packing.message(self, log: [Text]) -> List<u8> {
  text = log.join("\n")
  html = page(log, @carrier)
  note = "\nSee the log."
  content = match @carrier {
    :plain_body => @part("text/plain", text)
    :flowed_body => @part("text/plain; format=flowed", flowed(log, deletes_spaces: false))
    :flowed_anywhere =>
      @part("text/plain; Format=Flowed; DelSp=Yes", flowed(log, deletes_spaces: true))
    :html_pre | :html_breaks | :html_divs | :html_spans => @part("text/html", html)
    :both_versions =>
      multipart("alternative", [@part("text/plain", text), @part("text/html", html)])
    :html_version_only => multipart("alternative", [note, @part("text/html", html)])
    :attached_text => multipart("mixed", [note, @part("text/plain; name=log.txt", text)])
    :attached_bytes => multipart("mixed", [note, @part("application/octet-stream; name=log", text)])
    :attached_html => multipart("mixed", [note, @part("text/html; name=log.html", html)])
    :attached_message =>
      multipart("mixed", [note, "Content-Type: message/rfc822\n\n{@part("text/plain", text)}"])
    :encoded_message =>
      multipart("mixed", [note, @encoded("message/rfc822", @part("text/plain", text))])
  }

  copy "Subject: core #1 failed\n{content}".bytes
}
