// Gets a log back out of a report that's written in HTML.
import html

const line_tags: List<Text> = [
  "p", "div", "pre", "tr", "li", "table", "blockquote", "h1", "h2", "h3", "h4", "h5", "h6",
]

// Starts a new line, unless one has just begun.
fn end_line(edit text: Text) {
  if not text.is_empty() and not text.ends_with("\n") { text.push('\n') }
}

fn is_inline(token: html.Token) -> Bool {
  match token {
    :start(tag) => tag.name != "br" and not line_tags.has(tag.name)
    :end(name) => not line_tags.has(name)
    :comment(_) => true
    :text(_) => false
  }
}

// Keeps the source's spaces and line breaks even outside `<pre>`, since a style sheet may ask for
// that, and a log's indentation matters.
pub fn plain_text(source: Str) -> Text {
  var text = "", is_after_break = false, is_hidden = false, is_in_pre = false
  for token in html.tokenizer(source) {
    match token {
      :start(tag) => {
        if tag.name == "br" {
          text.push('\n')
        } else if line_tags.has(tag.name) {
          end_line(edit text)
        }

        is_hidden = tag.name == "style" or tag.name == "script"
        if tag.name == "pre" { is_in_pre = true }
      }
      :end(name) => {
        if line_tags.has(name) { end_line(edit text) }
        is_hidden = false
        if name == "pre" { is_in_pre = false }
      }
      :text(words) => if not is_hidden {
        // `<br>` and a line break in the source after it make one line.
        rest = if is_after_break { words.trim_prefix("\r").trim_prefix("\n") } else { words[..] }
        text.add(rest.replace("\u{a0}", " "))
      }
      :comment(_) => {}
    }

    // In `<pre>`, a line that has only tags such as `<span>` is a blank line of the log.
    if not (is_in_pre and is_inline(token)) {
      is_after_break = token is not :text(_) and text.ends_with("\n")
    }
  }

  text
}

expect plain_text("<style>p \{}</style><h1>Log</h1><pre>a &lt; <b>b</b>\n  c</pre>")
  == "Log\na < b\n  c\n"

expect plain_text("a<br>\n&nbsp;b<br><br>c") == "a\n b\n\nc"
expect plain_text("<tr><td>a</td></tr>\n<tr><td>b</td></tr>") == "a\nb\n"
expect plain_text("<pre><b>a\n</b>\n<b></b>\nb<br></b>\nc</pre><td>\nd") == "a\n\n\nb\nc\nd"
expect plain_text("<pre>a</pre>\n<b>\nb</b>") == "a\nb"
