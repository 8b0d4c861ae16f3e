// The part that a side plays in a sync.

// A follower's map becomes a copy of its leader's. Two that merge both get every key that either
// has, with the greater of its values.
pub table Role | partner: Role | sends_values: Bool | gets_values: Bool {
  lead         | :follow       | true               | false
  follow       | :lead         | false              | true
  merge        | :merge        | true               | true
}
