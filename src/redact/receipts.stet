// What the server keeps while a copy is out for editing.
import json { Json, Tree }
import sha256
import ../definitions/outgoing_copies { View }
import ../definitions/scopes { Scope }
import ../marks { PlaceId }
import ../refusals { Refused, refused }
import ../rules { Rule }
import ../values
import ./hiding { OutgoingCopy }

// It holds none of the record's values, and its size doesn't depend on the record's. One that was
// stored before there were revisions has none, so it can be read but never fits.
pub type Receipt {
  pub readonly rules: List<Rule>,
  revision: Text?,
  seed: List<u8>,
  fingerprint: [u8; 32],
}

pub Receipt is Json

// `outgoing` is for the viewer, and `receipt` stays on the server. `tag_name` is the member that
// holds a list item's tag, which is "_item_tag" unless the record itself has that name.
pub data Redacted { outgoing: Tree, receipt: Receipt, tag_name: Text }

pub fn redact(record: Tree, rules: [Rule], revision: Str, seed: [u8]) -> Redacted fails Refused {
  receipt = Receipt { rules, revision, seed, fingerprint: fingerprint(record, seed) }
  OutgoingCopy { tree, tag_name } = hiding.outgoing_copy(record, rules, seed)
  Redacted { outgoing: tree, receipt, tag_name }
}

pub fn Receipt.is_for(self, revision: Str) -> Bool { @revision == revision }

// Returns the copy that went out with a receipt. Marks name places and not values, so in any other
// version of the record they could lead to another item's secret.
pub fn sent_copy(receipt: Receipt, original: Tree, revision: Str) -> OutgoingCopy fails Refused {
  // This comes before the record is read, so that an outdated receipt can tell nothing about it.
  if not receipt.is_for(revision) { fail refused(:record_changed, :top) }

  if fingerprint(original, receipt.seed) != receipt.fingerprint {
    fail refused(:record_changed, :top)
  }

  hiding.outgoing_copy(original, receipt.rules, receipt.seed)
}

fn fingerprint(record: Tree, seed: [u8]) -> [u8; 32] fails Refused {
  form = values.normal_form(record) else fail refused(:too_large, :top)
  sha256.sha256(concat([seed, form]))
}

pub spec fn view_of(receipt: Receipt, record: Tree) -> View {
  View.at_top(record, Scope.at_top(receipt.rules), PlaceId.at_top(receipt.seed))
}

pub spec fn was_made_at(receipt: Receipt, revision: Str) -> Bool {
  receipt.revision is some(own) and own == revision
}

pub spec fn fits(receipt: Receipt, record: Tree, revision: Str) -> Bool {
  was_made_at(receipt, revision)
    and fingerprint(record, receipt.seed) returns found
    and found == receipt.fingerprint
}
