// The bytes that a detector is saved as: a record in Stet's binary format, and then its CRC-32.

import bytes { Bytes }
import crc
import ./keymap { KeyMap, Layout }
import ./scoring { Model }
import ./trigrams { Table }

// The bytes aren't a saved detector, or have been damaged.
pub data Unreadable {}

Unreadable is Shown {
  fn text(self) -> Text { "these bytes aren't a saved detector, or have been damaged" }
}

// The slots are saved where they lie, so a change to the table's hash needs a new version of this.
pub data SavedLayout { keys: Text, slots: List<u32> }

pub data Saved {
  margin: Int,
  learns_from_typing: Bool = true,  // Bytes from before this setting don't have it.
  layouts: [SavedLayout; 2],
  protected: List<Text>,
}

Saved is Bytes

pub fn Saved.encode(self) -> List<u8> {
  claim Saved.decode(result) == self

  var encoded = bytes.encode(self)
  encoded.put_le32(crc.crc32(0, encoded))
  encoded
}

pub fn Saved.decode(encoded: [u8]) -> Saved? {
  body = try encoded.slice(0, encoded.size - 4)
  if encoded.le32(body.size) != crc.crc32(0, body) { return none }
  bytes.try_decode<Saved>(body)
}

pub fn layouts_of(model: Model) -> [SavedLayout; 2] {
  [saved_layout(model, :first), saved_layout(model, :second)]
}

fn saved_layout(model: Model, layout: Layout) -> SavedLayout {
  SavedLayout {
    keys: model.keys.listing(layout),
    slots: model.languages[Int(layout)].counts.slots(),
  }
}

pub fn Saved.model(self) -> Model? {
  keys = KeyMap.new(@layouts[0].keys, @layouts[1].keys) catch _ { return none }
  first = try Table.from_slots(@layouts[0].slots)
  second = try Table.from_slots(@layouts[1].slots)
  Model.of(keys, first, second)
}
