// What several routes read from a request.
import error
import json { Json }
import time
import unicode
import server/owned

// A list's `after` and `limit`, from the query string.
pub type Paging = owned.Wanted<100>

// A name or a serial number. A stray space would make one gauge or one lens look like two. The
// database holds serial numbers to the same rule, so changing this takes a migration.
pub type Label = Text where is_label(it), "must be 1 to 100 characters, with no space at either end"

fn is_label(text: Str) -> Bool { 1 <= text.char_count() <= 100 and unicode.trim(text) == text }

// A new serial number or feature. An older one may be any Label, so a search takes that.
pub type VisibleLabel = Label
  where not it.chars.any(c => is_hidden(c)),
    "can't have a control character, an unusual space or an invisible character"

fn is_hidden(c: Char) -> Bool {
  match c {
    ' ' => false
    '\u{ad}' | '\u{200b}'..='\u{200f}' | '\u{202a}'..='\u{202e}' => true
    '\u{2060}'..='\u{206f}' | '\u{feff}' => true
    else => c.is_space() or unicode.category(c) == :control
  }
}

// Why a decision or an extension was made. Use this for any new field of the kind.
pub type Reason = NotBlank where not it.has(0), "can't have a NUL character"

type NotBlank = Text where not it.is_blank(), "can't be blank"

// This reason isn't a Reason, since its NUL is only refused by the insert, after any 404 or 409.
pub data NewWithdrawal is Json { reason: NotBlank }

// A time that's sent to be recorded. It comes back in UTC, and RFC 3339 has no other years. A
// stored one may be any Moment.
pub type Time = Moment where earliest <= it <= latest, "must be in the years 0000 to 9999 in UTC"

const earliest = time.parse("0000-01-01T00:00:00Z") else panic("that's a time")
const latest = time.parse("9999-12-31T23:59:59.999999Z") else panic("that's a time")

// How far a client's clock may be ahead of the server's.
const clock_allowance = 1m

// The register only records what has happened.
pub fn refuse_future(field: Str, moment: Moment) {
  if moment > Clock.now() + clock_allowance {
    fail error.with_field(error.bad_request("That time is in the future.", code: "future"), field)
  }
}

pub fn refuse_empty_period(start_field: Literal, start: Moment, end_field: Literal, end: Moment) {
  claim succeeds == (start < end)

  if end <= start {
    fail error.bad_request("{end_field} must be after {start_field}.", code: "empty_period")
  }
}
