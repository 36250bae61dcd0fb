// The code of the refusal that the page answers by asking the learner.
pub const would_lose_finish = "would_lose_finish"
