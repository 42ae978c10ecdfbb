// The ETags of exports and of nodes' maps, and what a request's If-Match and If-None-Match ask of
// them. They're weak, because the compressed and the plain bytes share them, and the server doesn't
// compress a reply that has a strong one.
import codec
import error
import json
import sha256
import server/http { Request, Response, Version }
import ./layout { Name }
import ./ring { Node }

pub fn of_export(ring_version: Str) -> Version { Version { tag: ring_version, weak: true } }

// It's a hash of the map, and isn't stored, so it can't get out of step with the mappings.
pub fn of_map(ring: Str, node: Node) -> Version {
  var hash = sha256.Sha256.new()
  hash.add(ring)
  hash.add(json.encode(node))
  Version { tag: codec.hex(hash.digest()[..16]), weak: true }
}

// What a write was made from: an export or a node's map, and the ETag that came with it. The store
// compares that inside the change, so that no other write can come between.
pub type Basis = anything | export(Text) | map(Name, Text)

// For a write that may change any node.
pub fn export_basis(request: Request) -> Basis {
  if required_tag(request) is some(etag) { :export(etag) } else { :anything }
}

pub fn map_basis(request: Request, node: Name) -> Basis {
  if required_tag(request) is some(etag) { :map(node, etag) } else { :anything }
}

// The ETag that a write asks for, unless any will do. `check_preconditions` can't judge it, since
// that never lets a weak one match.
fn required_tag(request: Request) -> Text? {
  if request.header_bytes("if-none-match") is not none {
    fail error.bad_request("a write can't have If-None-Match, so send the tag as If-Match")
  }

  etag = (try request.header_bytes("if-match")).utf8_lossy()
  if etag == "*" { none } else { etag }
}

// The 304 or 412 to send in place of an export or a list, if the request's conditions call for one.
// As HTTP has it, a weak tag never meets an If-Match, so even the current one gets 412.
pub fn instead_of_download(request: Request, version: Version) -> Response? {
  condition = request.check_preconditions(version)
  if condition is :not_modified | :precondition_failed {
    without_body(condition, version)
  } else {
    none
  }
}

// A map only ever gets the 304. A script whose push was stale has to read the map again, and may
// still be sending that push's If-Match.
pub fn instead_of_map(request: Request, version: Version) -> Response? {
  condition = request.check_preconditions(version)
  if condition is :not_modified { without_body(condition, version) } else { none }
}

// Gives a read's reply its tag.
pub fn tagged(take response: Response, version: Version) -> Response {
  revalidated(response).header("etag", version.etag())
}

fn without_body(condition: http.ConditionalResult, version: Version) -> Response {
  revalidated(condition.empty_response(version)).header("vary", "accept-encoding")
}

// Lets a client keep its copy, as long as it asks each time whether that's still current.
fn revalidated(take response: Response) -> Response {
  response.header("cache-control", "private, no-cache")
}
