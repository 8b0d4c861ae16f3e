import codec
import random

fn hash_of(key: Str, value: Str) -> Hash { hash_entry(key, value) }

// Devices that run different versions have to agree, so these must never change. They were worked
// out apart from this code, with Python's hashlib.
test "fingerprints are the known ones" {
  apple = hash_of("apple", "red")
  both = apple.plus(hash_of("pear", "green"))
  expect codec.hex(Total { count: 0, sum: zero }.fingerprint())
    == "2c34ce1df23b838c5abf2a7f6437cca3"
  expect codec.hex(Total { count: 1, sum: apple }.fingerprint())
    == "f223f5bd31b39c430d452cf799f34f83"
  expect codec.hex(Total { count: 2, sum: both }.fingerprint())
    == "f072fb62df24265e98e9057c6b4b5799"
}

test "a hash tells where the key ends and the value starts" {
  expect hash_of("ab", "c") != hash_of("a", "bc")
  expect hash_of("", "a") != hash_of("a", "")
}

test "a sum changes when two keys trade values" {
  expect hash_of("a", "1").plus(hash_of("b", "2")) != hash_of("a", "2").plus(hash_of("b", "1"))
}

// The proofs would hold of a hash that left some bytes out, and so hid a change to them.
test "a hash is of the whole key and the whole value, however long they are" {
  var rng = random.new(1)
  key = rng.bytes(each(0, 1, 247, 248, 249, 70_000))
  value = rng.bytes(each(0, 1, 247, 248, 249, 70_000))
  digest = sha256.sha256(concat([u64(key.size).le_bytes(), key, value]))
  hash = hash_entry(key, value)
  expect [hash.a, hash.b, hash.c, hash.d] == [0, 8, 16, 24].map(at => digest.load_le64(at))
}
