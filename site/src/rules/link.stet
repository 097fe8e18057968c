// Packs a street into text that fits in a link, so that sharing needs no server.
import codec
import json { Json }
import ./favor { Favor, Neighbor }
import ./lifting { distinct }
import ./necklace { copies }
import ./street { Street, Times }

data Packed { names: Map<Neighbor, Text>, strings: List<(Neighbor, Neighbor, Times)> }
Packed is Json

pub fn write(shared: Street) -> Text {
  strings = distinct(shared.favors)
    .map(each => (each.helper, each.helped, Times(copies(shared.favors, each))))
  codec.base64_url(json.encode(Packed { names: shared.names, strings }))
}

// Anyone can write a link, so its street has to pass the same checks as one that's typed in.
pub fn read_street(text: Str) -> Street? {
  bytes = try codec.from_base64_exact(text, codec.base64_url_safe)
  packed = try json.try_decode<Packed>(try bytes.utf8())
  strings = packed.strings.map(((giver, helped, times)) => (Favor { helper: giver, helped }, times))
  Street.rebuild(packed.names, strings) catch _ { none }
}
