// A mark is the text that names one place in one outgoing copy. It stands for a secret as its
// placeholder, and labels a list item as its tag.
import codec
import sha256

// The member of a list item that holds its tag, unless the record has its own use for that name.
pub const usual_tag_name = "_item_tag"

// The tag that a page may give to an item that it adds.
pub const new_item_tag = "new"

// Escaping for HTML, a URL or JSON leaves these characters alone.
const opening = "__redacted_"
const closing = "_redacted__"

const seed_size = 16
const shown_id_size = 12
const digit_count = 2 * shown_id_size

// A place's id depends only on the copy's seed and the way to that place. So it says nothing of
// the value there, and a receipt can make every mark again from the seed.
pub type PlaceId { digest: [u8; 32] }

pub fn new_seed() -> List<u8> { Random.bytes(seed_size) }

pub fn PlaceId.at_top(seed: [u8]) -> PlaceId { PlaceId { digest: sha256.sha256(seed) } }

pub fn PlaceId.member(self, name: Str) -> PlaceId {
  PlaceId { digest: sha256.sha256(concat([@digest, name])) }
}

pub fn PlaceId.item(self, index: Int) -> PlaceId { @member("{index}") }

pub fn PlaceId.mark(self) -> Text {
  claim resembles_mark(result)

  "{opening}{codec.hex(@digest[..shown_id_size])}{closing}"
}

// What tags are called in a record that has its own use for their usual name.
pub fn PlaceId.spare_tag_name(self) -> Text { usual_tag_name + @mark() }

// Either end of a mark is enough, in either case, since a viewer may have deleted part of it and a
// form may have put it in capitals.
pub fn resembles_mark(text: Str) -> Bool {
  lower = text.lower_ascii()
  lower.contains(opening) or lower.contains(closing)
}

pub fn digits_of(mark: Str) -> [u8] { mark.trim_prefix(opening).trim_suffix(closing) }

// A page may trim or escape both ends of a mark, and leave its digits. `known` has some marks' own.
pub fn has_known_digits(text: Str, known: Set<List<u8>>) -> Bool {
  claim result == any digits in known { has_digits(text, digits) }

  if text.size < digit_count { return false }
  lower = text.lower_ascii().into_bytes()
  for start in 0..lower.size - digit_count + 1 {
    invariant every done in 0..start {
      passed = lower[done..done + digit_count]
      not (is_hex(passed) and known.has(passed))
    }

    run = lower[start..start + digit_count]
    if is_hex(run) and known.has(run) { return true }
  }

  false
}

fn is_hex(bytes: [u8]) -> Bool { bytes.all(byte => byte is '0'..='9' | 'a'..='f') }

// Whether `digits` are as many hex digits as a mark has, and `text` has them in either case.
pub spec fn has_digits(text: Str, digits: [u8]) -> Bool {
  lower = text.lower_ascii().bytes
  is_hex(digits)
    and any start in 0..=lower.size - digit_count { lower[start..start + digit_count] == digits }
}
