// Splits that the user asks for, such as add:eu.matches.
import ./records { Kind }
import ./scripts { KeyId, Script }

pub data Pin { kind: Kind, key: Text }

pub Pin is Shown, FromText {
  misfit = "must be add:KEY, max:KEY, worst:KEY or tally:KEY"

  fn text(self) -> Text { "{@kind.name}:{@key}" }

  fn read(text: Str) -> Pin? {
    (kind, key) = text.cut(':')
    Pin { kind: try Kind.from_name(kind), key: try key }
  }
}

pub type BadPin = unused(key: Text) | two_kinds(key: Text)

pub fn resolve(pins: [Pin], script: Script) -> Map<KeyId, Kind> {
  var kinds = Map<KeyId, Kind>()
  for pin in pins {
    key = script.keys.find(pin.key) else fail BadPin.unused(pin.key)
    if kinds.get_or_insert(key, pin.kind) != pin.kind { fail BadPin.two_kinds(pin.key) }
  }

  kinds
}
