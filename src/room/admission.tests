import tasks { Notify }

fn download(version: Str, ring_bytes: Int, own: Int = 1) -> Download {
  Download { id: Notify.new(), ring: "metro", version, ring_bytes, own_bytes: own }
}

fn is_always_let_in(wanted: Download, others: [Download]) -> Bool {
  is_within_allowance(wanted, others + [wanted], 10)
}

test "a full server sends one version of any ring, until its downloads' own memory adds up" {
  expect is_always_let_in(download("v1", 500, own: 50), [])
  expect is_always_let_in(download("v1", 500), List.filled_by(10, _ => download("v1", 500)))
  expect not is_always_let_in(download("v1", 500), List.filled_by(11, _ => download("v1", 500)))
  expect not is_always_let_in(download("v2", 500), [download("v1", 500)])
}

test "a small ring's download is only held up by those of small rings" {
  large = [download("v1", 500, own: 50), download("v2", 500)]
  expect is_always_let_in(download("s3", 5), large + [download("s1", 5), download("s1", 5)])
  expect not is_always_let_in(download("s3", 5), [download("s1", 5), download("s2", 5)])
}

test "the latest of the costly downloads is cut off first, and none if they all cost little" {
  memory = Memory { limit: 320, used: 300, lasting: 300 }
  expect next_to_cut([102, 101, 100, 1], memory) == 2
  expect next_to_cut([100, 5, 1], memory) == 0
  expect next_to_cut([5, 4, 1], memory) is none and next_to_cut([], memory) is none
}
