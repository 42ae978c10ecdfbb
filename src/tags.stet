// The ETags of exports and of nodes' maps. They're weak, because the compressed and the plain bytes
// share them, and the server doesn't compress a reply that has a strong one.
import codec
import json
import sha256
import server/http { Response, Version }
import ./ring { Node }

pub fn of_export(ring_version: Str) -> Version { Version { tag: ring_version, weak: true } }

// It's a hash of the map, and isn't stored, so it can't get out of step with the mappings.
pub fn of_map(ring: Str, node: Node) -> Version {
  var hash = sha256.Sha256.new()
  hash.add(ring)
  hash.add(json.encode(node))
  Version { tag: codec.hex(hash.digest()[..16]), weak: true }
}

// Lets a client keep its copy, as long as it asks each time whether that's still current.
pub fn revalidated(take response: Response) -> Response {
  response.header("cache-control", "private, no-cache")
}

// The reply to a read whose `condition` leaves nothing to send.
pub fn without_body(condition: http.ConditionalResult, version: Version) -> Response {
  revalidated(condition.empty_response(version)).header("vary", "accept-encoding")
}
