// The matters, such as a lawsuit or an audit, for which a departed tenant's files have to be kept.
import json { Json }

pub type Label = Text
  where is_label(it), "has to be 1 to 64 letters, digits and hyphens, and can't begin with a hyphen"

fn is_label(text: Str) -> Bool {
  1 <= text.size <= 64
    and not text.starts_with("-")
    and text.bytes.all(byte => byte is 'a'..='z' | 'A'..='Z' | '0'..='9' | '-')
}

// The count of releases lets a reader tell that a hold has come and gone since it last looked.
pub data Holds { labels: List<Label>, releases: Size }

pub Holds is Json { is_saved = true }

pub const never_held = Holds { labels: [], releases: 0 }

pub fn Holds.add(edit self, label: Label) { @labels.push_unique(label) }

// Returns false if there's no such hold.
pub fn Holds.release(edit self, label: Label) -> Bool {
  if not @labels.has(label) { return false }
  @labels.retain(other => other != label)
  @releases += 1
  true
}

// None stands for holds that couldn't be read.
pub fn is_held(holds: Holds?) -> Bool { holds?.labels.is_empty() != true }

test "a label is 1 to 64 ASCII letters, digits and hyphens, and doesn't begin with a hyphen" {
  expect is_label(each("a", "7", "Case-17", "a--", "x".repeat(64)))
  expect not is_label(each("", "-", "-a", "a b", "a_b", "a.b", "a/b", "é", "a\n", "x".repeat(65)))
}
