import wronglayout { Detector, KeyMap, Unreadable }
import ./helpers { offered, saved_by, trained }

test "a loaded detector has the same margin, counts and protected words" {
  var detector = trained()
  detector.margin = 250
  detector.protect("akuo")
  loaded = Detector.from_bytes(detector.to_bytes())

  text = "akuo akuo-kfuko ,usv יקךךם"
  expect loaded.margin == 250 and offered(loaded, text) == "תודה hello"
  expect loaded.check(text) == detector.check(text)
  expect loaded.to_bytes() == detector.to_bytes()
}

test "bytes that are cut short or changed anywhere are refused" {
  var detector = Detector.new(KeyMap.new("ab", "שנ"), slots: 16)
  detector.learn("abba שן")
  saved = detector.to_bytes()
  for at in 0..saved.size {
    expect Detector.from_bytes(saved[..at]) fails Unreadable {}
    var damaged = copy saved
    damaged[at] ^= 1
    expect Detector.from_bytes(damaged) fails Unreadable {}
  }
}

test "a failure to load says why" {
  expect Detector.from_bytes([]) fails failure
    and "{failure}" == "these bytes aren't a saved detector, or have been damaged"
}

test "bytes with a good checksum are refused if no detector could have saved them" {
  var saved = saved_by(Detector.new(KeyMap.new("ab", "שנ"), slots: 16))
  expect Detector.from_bytes(saved.encode()) succeeds

  side = each(0..2)
  match each(0..4) {
    0 => saved.margin = 0
    1 => saved.layouts[side].keys.add(";")
    2 => saved.layouts[side].slots.clear()
    else => saved.layouts[side].slots[0] = 1 << 14  // Letters with no count
  }

  expect Detector.from_bytes(saved.encode()) fails Unreadable {}
}

test "a new detector has the margin and the slots that the README gives" {
  saved = saved_by(Detector.new(KeyMap.english_hebrew()))
  expect saved.margin == 400 and saved.layouts.all(layout => layout.slots.size == 8192)
}

test "whether typing teaches is saved" {
  var detector = trained()
  expect detector.learns_from_typing
  detector.learns_from_typing = each(false, true)
  expect Detector.from_bytes(detector.to_bytes()).learns_from_typing == detector.learns_from_typing
}

const first_version: [u8] = embed "first-version.saved"

// This fails if the hash or the letters' codes change, which no saved type would show.
test "a detector that the first version saved still loads" {
  var detector = Detector.new(KeyMap.new("akuo", "שלום"), slots: 64)
  detector.learn("oak שלום")
  loaded = Detector.from_bytes(first_version)
  expect offered(loaded, "akuo") == "שלום" and loaded.is_protected("ok")
  expect loaded.check("akuo") == detector.check("akuo")
  expect loaded.learns_from_typing
}
