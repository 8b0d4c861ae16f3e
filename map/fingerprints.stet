// Works out many fingerprints at once. Each is the SHA-256 of a single block, and sixteen of those
// side by side in vectors take a third as long as they do in turn.

import cpu/simd512
import ./entry { Fingerprint, Total }

const lanes = 16

// For fewer totals than this, it's quicker to hash them in turn.
const min_batch = 6

// The constants of FIPS 180-4.
const initial_state: [u32; 8] = [
  0x6a09_e667, 0xbb67_ae85, 0x3c6e_f372, 0xa54f_f53a, 0x510e_527f, 0x9b05_688c, 0x1f83_d9ab,
  0x5be0_cd19,
]

const round_constants: [u32; 64] = [
  0x428a_2f98, 0x7137_4491, 0xb5c0_fbcf, 0xe9b5_dba5, 0x3956_c25b, 0x59f1_11f1, 0x923f_82a4,
  0xab1c_5ed5, 0xd807_aa98, 0x1283_5b01, 0x2431_85be, 0x550c_7dc3, 0x72be_5d74, 0x80de_b1fe,
  0x9bdc_06a7, 0xc19b_f174, 0xe49b_69c1, 0xefbe_4786, 0x0fc1_9dc6, 0x240c_a1cc, 0x2de9_2c6f,
  0x4a74_84aa, 0x5cb0_a9dc, 0x76f9_88da, 0x983e_5152, 0xa831_c66d, 0xb003_27c8, 0xbf59_7fc7,
  0xc6e0_0bf3, 0xd5a7_9147, 0x06ca_6351, 0x1429_2967, 0x27b7_0a85, 0x2e1b_2138, 0x4d2c_6dfc,
  0x5338_0d13, 0x650a_7354, 0x766a_0abb, 0x81c2_c92e, 0x9272_2c85, 0xa2bf_e8a1, 0xa81a_664b,
  0xc24b_8b70, 0xc76c_51a3, 0xd192_e819, 0xd699_0624, 0xf40e_3585, 0x106a_a070, 0x19a4_c116,
  0x1e37_6c08, 0x2748_774c, 0x34b0_bcb5, 0x391c_0cb3, 0x4ed8_aa4a, 0x5b9c_ca4f, 0x682e_6ff3,
  0x748f_82ee, 0x78a5_636f, 0x84c8_7814, 0x8cc7_0208, 0x90be_fffa, 0xa450_6ceb, 0xbef9_a3f7,
  0xc671_78f2,
]

// The same word of each lane's block or digest.
type Row = [u32; lanes]

// This is only tested, so a claim that needs it has it as a condition.
pub spec fn batches_are_right() -> Bool {
  opaque

  every totals: List<Total> {
    if fingerprint_each(totals) returns fingerprints {
      every at in 0..totals.size { fingerprints[at] == totals[at].fingerprint() }
    }
  }
}

pub fn fingerprint_each(totals: [Total]) -> List<Fingerprint> {
  claim result.size == totals.size
  tested claim result == totals.map(total => total.fingerprint())

  var fingerprints = List<Fingerprint>()
  fingerprints.reserve(totals.size)
  for batch in totals.chunks(lanes) {
    if batch.size < min_batch {
      for total in batch { fingerprints.push(total.fingerprint()) }
    } else {
      add_batch(edit fingerprints, batch)
    }
  }

  fingerprints
}

fn add_batch(edit fingerprints: List<Fingerprint>, batch: [Total]) {
  claim fingerprints.size == old fingerprints.size + min(batch.size, lanes)

  var blocks = [[u32(0); lanes]; 10], digests = [[u32(0); lanes]; 4]
  for lane, total in batch.first_items(lanes) {
    for at, word in total.words() {
      blocks[2 * at][lane] = u32.wrap(word)
      blocks[2 * at + 1][lane] = u32.wrap(word >> 32)
    }
  }

  hash_blocks(blocks, edit digests)
  for lane in 0..batch.first_items(lanes).size {
    var fingerprint = [u8(0); 16]
    for at in 0..4 { fingerprint.store_be32(4 * at, digests[at][lane]) }
    fingerprints.push(fingerprint)
  }
}

// Hashes 40 bytes in each lane, given as little-endian words, and keeps half of each digest.
simd fn hash_blocks(blocks: [Row; 10], edit digests: [Row; 4]) {
  simd512.enable()
  var schedule = [[u32(0); lanes]; 16], state = [[u32(0); lanes]; 8]
  for at in 0..10 {
    for k in 0..lanes { schedule[at][k] = blocks[at][k].swap_bytes() }
  }

  for k in 0..lanes {
    schedule[10][k] = 0x8000_0000
    schedule[15][k] = 40 * 8
  }

  for at in 0..8 {
    for k in 0..lanes { state[at][k] = initial_state[at] }
  }

  for round in 0..64 {
    if round >= 16 {
      for k in 0..lanes {
        x = schedule[(round + 1) % 16][k]
        y = schedule[(round + 14) % 16][k]
        schedule[round % 16][k] = schedule[round % 16][k]
          +% schedule[(round + 9) % 16][k]
          +% (x.rotate_right(7) ^ x.rotate_right(18) ^ (x >> 3))
          +% (y.rotate_right(17) ^ y.rotate_right(19) ^ (y >> 10))
      }
    }

    // The state's words stay where they are, and their names move on by one in each round.
    for k in 0..lanes {
      a = state[(64 - round) % 8][k]
      b = state[(65 - round) % 8][k]
      c = state[(66 - round) % 8][k]
      d = state[(67 - round) % 8][k]
      e = state[(68 - round) % 8][k]
      f = state[(69 - round) % 8][k]
      g = state[(70 - round) % 8][k]
      h = state[(71 - round) % 8][k]
      mixed = h
        +% round_constants[round]
        +% schedule[round % 16][k]
        +% (g ^ (e & (f ^ g)))
        +% (e.rotate_right(6) ^ e.rotate_right(11) ^ e.rotate_right(25))
      state[(67 - round) % 8][k] = d +% mixed
      state[(71 - round) % 8][k] = mixed
        +% ((a & b) | (c & (a | b)))
        +% (a.rotate_right(2) ^ a.rotate_right(13) ^ a.rotate_right(22))
    }
  }

  for at in 0..4 {
    for k in 0..lanes { digests[at][k] = state[at][k] +% initial_state[at] }
  }
}
