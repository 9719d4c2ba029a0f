// An id that's all but certain to differ from every other, with no server to count them out.
pub fn random_id() -> Int { Random.below(1 << 50) }
